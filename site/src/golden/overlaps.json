{"car":"Blue Fit","neighbors":{"all":[{"seat":0,"details":{"name":"Ana","paid_in":6000.00,"monthly_miles":150}},{"seat":1,"details":{"name":"Ben","paid_in":4500.00,"monthly_miles":420}},{"seat":2,"details":{"name":"Cleo","paid_in":4500.00,"monthly_miles":260}},{"seat":3,"details":{"name":"Dev","paid_in":3000.00,"monthly_miles":90}}]},"terms":{"all":[{"answer":{"choice":"shares_by_money"}},{"answer":{"choice":"paperwork_turns"}},{"answer":{"choice":"fuel_driver"}},{"answer":{"choice":"refill_borrower"}},{"answer":{"choice":"tickets_driver"}},{"answer":{"choice":"upkeep_by_miles"}},{"answer":{"choice":"shop_turns"}},{"answer":{"choice":"unexplained_equally"}},{"answer":{"choice":"insurer_borrower"}},{"answer":{"choice":"guests_welcome"}},{"answer":{"choice":"guest_costs_guest"}},{"answer":{"choice":"guest_unpaid_host"}},{"answer":{"choice":"moving_pays"}},{"answer":{"choice":"price_market"}},{"answer":{"choice":"buyers_equally"}},{"answer":{"choice":"sale_by_share"}},{"addition":{"item":"lost_key","party":"driver"}},{"addition":{"item":"retitle","party":"turns"}},{"answer":{"choice":"breakdown_by_miles"}},{"answer":{"choice":"damage_driver_all"}},{"addition":{"item":"insurance","party":{"split":["equally","usual"]}}},{"addition":{"item":"registration","party":{"split":["equally","usual"]}}},{"addition":{"item":"breakdown","party":{"named":1}}},{"addition":{"item":"tow","party":{"named":1}}},{"addition":{"item":{"custom":{"name":"the permit","kind":"car_cost"}},"party":{"named":2}}},{"addition":{"item":{"custom":{"name":"permit","kind":"car_cost"}},"party":{"named":2}}},{"addition":{"item":{"custom":{"name":"the tow","kind":"car_cost"}},"party":{"named":2}}},{"addition":{"item":{"custom":{"name":"a guest’s fuel","kind":"car_cost"}},"party":{"named":2}}}],"rulings":[{"item":"breakdown","winner":{"answer":{"choice":"breakdown_by_miles"}},"loser":{"addition":{"item":"breakdown","party":{"named":1}}}},{"item":"tow","winner":{"answer":{"choice":"breakdown_by_miles"}},"loser":{"addition":{"item":"tow","party":{"named":1}}}}]},"what_ifs":[],"is_example":false,"custom_stories":[{"number":1,"title":"Our story 1","words":"","lines":[{"item":"misfuel","figure":100.00},{"item":"tow","figure":100.00}]},{"number":2,"title":"Our story 2","words":"","lines":[{"item":{"custom":{"name":"the permit","kind":"car_cost"}},"figure":100.00},{"item":{"custom":{"name":"permit","kind":"car_cost"}},"figure":100.00},{"item":{"custom":{"name":"the tow","kind":"car_cost"}},"figure":100.00},{"item":{"custom":{"name":"a guest’s fuel","kind":"car_cost"}},"figure":100.00},{"item":"tow","figure":100.00}]}]}