// Four neighbors who have answered nearly everything, and think that they're done.
import ./form { Form }
import ./neighbors { Details }
import ./options { Option }
import ./terms { Answer }

const people = [
  Details { name: "Ana", paid_in: 6000, monthly_miles: 150 },
  Details { name: "Ben", paid_in: 4500, monthly_miles: 420 },
  Details { name: "Cleo", paid_in: 4500, monthly_miles: 260 },
  Details { name: "Dev", paid_in: 3000, monthly_miles: 90 },
]

const chosen: [Option] = [
  :shares_by_money, :standing_by_share, :fuel_driver, :refill_borrower, :tickets_borrower,
  :upkeep_by_miles, :breakdown_equally, :shop_borrower, :damage_driver_first, :unexplained_equally,
  :insurer_borrower, :guests_welcome, :guest_costs_host, :guest_unpaid_host, :moving_pays,
  :price_market, :buyers_equally, :sale_by_share,
]

pub fn example_form() -> Form {
  claim result.is_example

  var form = Form.blank()
  form.mark_as_example()
  form.car = "2021 Honda Fit"
  for seat, person in people { form.change_neighbor(seat, details => details = person) }
  for option in chosen { form.adopt(:answer(Answer { option: option })) }
  form.adopt(:answer(Answer { option: :paperwork_named, keeper: 1 }))
  form
}
