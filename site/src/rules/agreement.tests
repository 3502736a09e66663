import ./example { example_form }
import ./form { form_with, naming }
import ./terms { Addition, Writing, answer }
import ./trial { finished, run }

test "a blank form has no terms and no examples" {
  blank = Form.blank()
  expect clauses(blank).is_empty() and examples(blank, run(blank)).is_empty()
}

test "clauses are in the form's order, and a ruling refers to two of them by number" {
  var form = form_with([:guest_costs_host, :fuel_equally])
  form.adopt(:writing(Writing { topic: :fuel, words: "NAME buys no premium gas." }))
  form.adopt(naming(:paperwork_named, 2))
  form.adopt(:addition(Addition { item: :retitle, party: :named(3) }))
  form.rule(:guest_fuel, answer(:guest_costs_host), [answer(:fuel_equally)])
  expect clauses(form).map(clause => "{clause.number}. {clause.words}") == [
    "1. Cleo renews the insurance and registration on time.",
    "2. Dev is responsible for changing the title when an owner leaves.",
    "3. We split all fuel, whoever uses it, equally.",
    "4. NAME buys no premium gas.",
    "5. The owner who lends the car pays for the guest's fuel, tickets, cleaning and damage.",
    "6. For a guest's fuel, term 5 applies and term 3 doesn't.",
  ]
}

test "an example cites the terms that it relies on, and not one that's set aside" {
  var form = form_with([
    :shop_turns, :damage_driver_first, :insurer_borrower, :guest_costs_host, :moving_stops,
  ])
  form.rule(:guest_dent, answer(:damage_driver_first), [answer(:guest_costs_host)])
  dent = examples(form, run(form)).last() else panic("the dent is settled")
  expect dent.story.starts_with("Ben moved away last month")
  expect dent.steps.map(step => "{step.heading}: {step.outcome} ({step.citation})") == [
    "Guest's dent, $875.50: Ana pays $125.17, Cleo pays $125.17, Dev pays $125.16 and the guest pays $500.00. (terms 2, 5 and 6)",
    "Taking it to the shop: Whoever's turn it is does it. (term 1)",
    "Dealing with the insurer: Cleo does it. (term 3)",
  ]
}

test "an agreement can be signed once it's settled, if it says who is who" {
  expect not can_be_signed(example_form(), run(example_form()))
  var form = finished(example_form())
  expect can_be_signed(form, run(form))
  form.change_neighbor(1, details => details.name = "ana")
  expect not can_be_signed(form, run(form))
}
