{"car":"Blue Fit","neighbors":{"all":[{"seat":0,"details":{"name":"Ana","paid_in":6000.00,"monthly_miles":200}},{"seat":1,"details":{"name":"Ben","paid_in":4500.00,"monthly_miles":200}},{"seat":2,"details":{"name":"Cleo","paid_in":4500.00,"monthly_miles":200}},{"seat":3,"details":{"name":"Dev","paid_in":3000.00,"monthly_miles":200}}]},"terms":{"all":[{"answer":{"choice":"fuel_by_miles"}},{"answer":{"choice":"guests_banned"}},{"answer":{"choice":"guest_costs_equally"}}],"rulings":[{"item":"guest_fuel","winner":{"answer":{"choice":"fuel_by_miles"}},"loser":{"answer":{"choice":"guests_banned"}}}]},"what_ifs":[],"is_example":false}