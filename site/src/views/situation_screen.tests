import test_tabs { css, open_tab }
import ../helpers { open_with }
import ../rules/example { example_form }
import ../rules/form { Form, even_form_with, form_with }
import ../rules/terms { answer }
import ../rules/trial { finished }

with test_tabs

const use_the_limit = "Use this one: Whoever is driving, owner or guest, pays the first $500 of the repair or deductible for damage that they cause. We split the rest equally."

test "a settled bill shows each share, in figures and as a bar" {
  tab = open_with(finished(example_form()), "/situations/yearly_bills")
  expect tab.texts(css("#finding-insurance li"))
    == ["Ana $495.71", "Ben $371.79", "Cleo $371.79", "Dev $247.86", "In all $1,487.15"]
  expect tab.attribute(css("#finding-insurance .bar .seat-3"), "style")?.contains("24786") == true
  expect tab.texts(css("#finding-insurance a"))
    == ["Who pays for insurance and registration?", "How do you own the car?"]
  expect tab.texts(css(".doer")) == ["Ben does it."]
}

test "a contradiction shows both ways, and waits for a choice that can be reopened" {
  tab = open_with(example_form(), "/situations/dent_after_move")
  expect tab.texts(css(".moved .nameplate")) == ["Ben"]
  expect tab.texts(css(".offer li")) == [
    "Ana $93.88", "Ben $93.88", "Cleo $93.87", "Dev $93.87", "The guest $500.00", "In all $875.50",
    "Cleo $875.50", "In all $875.50",
  ]
  expect tab.texts(css("#finding-guest_dent a")) == [
    "Who pays for damage done while driving?",
    "Who pays for what a guest runs up?",
    "Does an owner who moves away keep paying?",
  ]

  tab.click(use_the_limit)
  expect tab.texts(css(".badge", text: "Settled")).size == 3
  expect tab.texts(css("#finding-guest_dent li"))[3..]
    == ["Dev $93.87", "The guest $500.00", "In all $875.50"]
  expect tab.texts(css(".set-aside a")) == ["Who pays for what a guest runs up?"]

  tab.click("Reopen the choice about damage done by a guest")
  expect tab.count(css(".offer")) == 2
}

test "a choice among three sets aside the term that differs, and keeps the one that agrees" {
  tab = open_with(
    form_with([:damage_equally, :guests_banned, :guest_costs_host]),
    "/situations/guest_wont_pay",
  )
  expect tab.count(css(".offer")) == 3
  tab.click(css(".offer:last-child button"))
  expect tab.texts(css("#finding-guest_dent > .quote a"))
    == ["May guests drive?", "Who pays for what a guest runs up?"]
  expect tab.texts(css(".set-aside a")) == ["Who pays for damage done while driving?"]
  tab.click("Agreement")
  expect tab.texts(css(".clauses span"))[3..]
    == ["For damage done by a guest, term 3 applies and term 1 doesn't."]
}

test "a second choice about a cost offers only what still stands, and keeps the first loser out" {
  var form = form_with([:fuel_equally, :guests_banned, :guest_costs_guest])
  form.rule(:guest_fuel, answer(:guests_banned), [answer(:fuel_equally)])
  tab = open_with(form, "/situations/guest_weekend")
  expect tab.texts(css("#finding-guest_fuel .offer a"))
    == ["May guests drive?", "Who pays for what a guest runs up?"]
  tab.click(css("#finding-guest_fuel .offer:last-child button"))
  expect tab.texts(css("#finding-guest_fuel li")) == ["The guest $41.18", "In all $41.18"]
  expect tab.texts(css(".set-aside a")) == ["Who pays for fuel?", "May guests drive?"]
}

test "a choice that's made in one tab lapses when another tab changes one of its answers" {
  first = open_with(form_with([:fuel_equally, :guest_costs_host]), "/situations/guest_weekend")
  second = open_tab("/questions?topic=fuel")
  first.click(css(".offer:last-child button"))
  expect second.count(css(".trouble")) == 0 and first.count(css(".set-aside")) == 1
  second.click(css("[data-choice=fuel_by_miles]"))
  expect first.count(css(".offer")) == 2 and first.count(css(".set-aside")) == 0
  first.click("Agreement")
  expect first.count(css(".clauses li")) == 2
}

test "a contradiction that equal miles would hide says why there's a choice, which becomes a clause" {
  tab = open_with(
    even_form_with([:fuel_by_miles, :guest_costs_equally, :moving_stops]),
    "/situations/guest_weekend",
  )
  quarters: List<Text> = ["Ana $10.30", "Ben $10.30", "Cleo $10.29", "Dev $10.29", "In all $41.18"]
  expect tab.texts(css(".is-contradiction h2")) == ["Guest's fuel"]
  expect tab.texts(css(".offer li")) == quarters + quarters
  expect tab.texts(css(".offer a")) == ["Who pays for fuel?", "Who pays for what a guest runs up?"]
  expect tab.texts(css(".luck"))
    == ["These come to the same amounts here, but they would differ with other miles."]

  tab.click("Use this one: We split a guest's fuel, tickets, cleaning and damage equally.")
  expect tab.texts(css("#finding-guest_fuel li")) == quarters and tab.count(css(".luck")) == 0
  tab.click("Agreement")
  expect tab.texts(css(".clauses span"))[2]
    == "For a guest's fuel, term 2 applies and term 1 doesn't."
}

test "a contradiction that a small bill would hide says so, until the bill shows it" {
  tab = open_with(even_form_with([]), "/situations/breakdown")
  tab.click("Add a term for the tow after a breakdown")
  tab.click(
    "Whoever was driving pays the first $500 of the cost of the tow after a breakdown. We split the rest equally."
  )
  tab.click("Add this term")
  tab.click(css("#finding-breakdown a"))
  tab.click(css("[data-choice=breakdown_driver]"))
  tab.click("Back to “Stranded 90 miles from home”")
  expect tab.texts(css(".offer li"))
    == ["Dev $385.00", "In all $385.00", "Dev $385.00", "In all $385.00"]
  expect tab.texts(css(".luck"))
    == ["These come to the same amounts here, but they would differ with another bill."]

  tab.type("Tow ($)", "700")
  expect tab.count(css(".offer")) == 2 and tab.count(css(".luck")) == 0
}

test "terms that agree by luck are counted, and stop the signing until one is chosen" {
  var form =
    finished(even_form_with([:shares_equal, :guests_welcome, :fuel_by_miles, :guest_costs_equally]))
  form.reopen(:guest_fuel)
  tab = open_with(form, "/agreement")
  expect tab.count(css(".signatures")) == 0 and tab.texts(css("nav .badge")) == ["1"]
  expect tab.texts(css(".unsettled li"))
    == ["A cousin borrows it for the weekend. Guest's fuel, $41.18: our terms disagree."]

  tab.visit("/situations/guest_weekend")
  tab.click(css(".offer:first-child button"))
  tab.click("Agreement")
  expect tab.is_visible("Ready to sign.")
}

test "a gap links to its question, and there's a way back once that's answered" {
  tab = open_with(example_form(), "/situations/renewal_after_move")
  expect tab.texts(css(".is-gap h2")) == ["Renewing on time"]
  tab.click("What happens to their jobs?")
  expect tab.texts(css(".asked-for legend")) == ["What happens to their jobs?"]
  tab.click(css("[data-choice=handover_turns]"))
  tab.click("Back to “Renewal time, with one owner gone”")
  expect tab.texts(css(".doer")) == ["Whoever's turn it is does it."]
}

test "a gap says whether its questions are unanswered, or were answered too narrowly" {
  expect open_with(example_form(), "/situations/breakdown")
    .has_text(css("#finding-tow"), "That doesn't cover it.")
  expect open_with(Form.blank(), "/situations/breakdown")
    .has_text(css("#finding-tow"), "Not answered yet.")
}

test "a split by miles asks for the miles that are missing" {
  var form = example_form()
  form.change_neighbor(2, details => details.monthly_miles = none)
  tab = open_with(form, "/situations/service")
  tab.click("Miles a month")
  expect tab.address() == "/neighbors"
}

test "a split by ownership asks for the money that's missing" {
  var form = example_form()
  form.change_neighbor(2, details => details.paid_in = none)
  tab = open_with(form, "/situations/yearly_bills")
  expect tab.texts(css("#finding-insurance .needed a")) == ["Money put in"]
}

test "the car is parked at the driver's house" {
  tab = open_with(example_form(), "/situations/dent_after_move")
  expect tab.attribute(css(".car"), "style")?.contains("62%") == true
}

test "a buyout's bill is the leaver's part, and not the whole car's worth" {
  tab = open_with(example_form(), "/situations/buyout")
  expect tab.has_text(css(".story"), "The car is now worth $12,600.00.")
  expect tab.texts(css(".bill")) == ["$4,200.00"]
}

test "the way back counts what's still open in its situation" {
  tab = open_with(Form.blank(), "/situations/road_trip")
  tab.click("Who pays for fuel?")
  expect tab.texts(css(".way-back .badge")) == ["3 gaps"]
  tab.click(css("[data-choice=fuel_driver]"))
  expect tab.texts(css(".way-back .badge")) == ["2 gaps"]
}
