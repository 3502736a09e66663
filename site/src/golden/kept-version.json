{"car":"Blue Fit","neighbors":{"all":[{"seat":0,"details":{"name":"Ana","paid_in":6000.00,"monthly_miles":150}},{"seat":1,"details":{"name":"Ben","paid_in":4500.00,"monthly_miles":420}},{"seat":2,"details":{"name":"Cleo","paid_in":4500.00,"monthly_miles":260}},{"seat":3,"details":{"name":"Dev","paid_in":3000.00,"monthly_miles":90}}]},"terms":{"all":[{"answer":{"choice":"shares_by_money"}},{"answer":{"choice":"standing_by_share"}},{"answer":{"choice":"paperwork_turns"}},{"answer":{"choice":"fuel_driver"}},{"answer":{"choice":"refill_borrower"}},{"answer":{"choice":"tickets_driver"}},{"answer":{"choice":"upkeep_by_miles"}},{"answer":{"choice":"breakdown_driver"}},{"answer":{"choice":"shop_turns"}},{"answer":{"choice":"damage_driver"}},{"answer":{"choice":"unexplained_equally"}},{"answer":{"choice":"insurer_borrower"}},{"answer":{"choice":"guests_welcome"}},{"answer":{"choice":"guest_costs_guest"}},{"answer":{"choice":"guest_unpaid_host"}},{"answer":{"choice":"moving_pays"}},{"answer":{"choice":"price_market"}},{"answer":{"choice":"buyers_equally"}},{"answer":{"choice":"sale_by_share"}},{"addition":{"item":"lost_key","party":"driver"}},{"addition":{"item":"retitle","party":"turns"}}],"rulings":[]},"what_ifs":[{"story":"crash","driver":3,"lines":[{"item":"deductible","figure":1000.00},{"item":"premium_rise","figure":316.75},{"item":"insurer_call","figure":0.00}],"is_own":true}],"is_example":false,"custom_stories":[]}