// What the screens show once an owner has moved away, and when only that leaves a story open.
import test_tabs { BrowserTab, css }
import ../helpers { expect_standing, open_story, open_with, pick_answer, shares_on }
import ../rules/form { Form, naming, ready_form, with_miles }
import ../rules/options { Option }
import ../rules/terms { Addition, answer }

with test_tabs

const ana_moved = "Ana moved away last month, and hasn't been bought out."

fn with_ana_refilling() -> Form {
  var form = ready_form()
  form.withdraw(answer(:refill_borrower))
  form.adopt(:addition(Addition { item: :refill, party: :named(0) }))
  form
}

fn worked_example(tab: BrowserTab, title: Str) -> Text {
  tab.texts(css(".example")).first_where(it => it.starts_with(title)) else panic("it's settled")
}

test "a job that nobody takes after a move is a gap, and stops the signing until it's closed" {
  tab = open_with(with_ana_refilling(), "/agreement")
  expect tab.count(css(".signatures")) == 0 and tab.texts(css("nav .badge")) == ["1"]
  expect tab.texts(css(".unsettled li"))
    == ["Back from the coast on fumes. Refilling the tank: no term settles this."]

  tab.click("settled what's open")
  expect tab.texts(css("h1")) == ["1 gap to settle"]
  tab.click("Work through them")
  expect tab.has_text(css(".story"), ana_moved)
  expect tab.texts(css(".is-gap h2")) == ["Refilling the tank"]
  tab.click("What happens to their jobs?")
  tab.click(css("[data-choice=handover_turns]"))
  tab.click("Back to “Back from the coast on fumes”")
  told = "Ben takes the car to the coast, is caught by a speed camera, and parks it at midnight with the fuel light on."
  expect tab.texts(css(".story")) == [told] and tab.count(css(".moved")) == 0

  tab.click("Read the agreement")
  expect tab.is_visible("Ready to sign.")
  example = worked_example(tab, "Back from the coast on fumes")
  expect example.contains("Refilling the tank: Ana does it.") and not example.contains("moved")
}

test "a story that's open as it stands is told with no move, until only a move leaves it open" {
  var form = with_ana_refilling()
  form.withdraw(answer(:tickets_driver))
  tab = open_with(form, "/situations/road_trip")
  expect not tab.has_text(css(".story"), "moved") and tab.texts(css(".is-gap h2")) == ["Ticket"]

  tab.click("Who pays a ticket?")
  tab.click(css("[data-choice=tickets_driver]"))
  tab.click("Back to “Back from the coast on fumes”")
  expect tab.has_text(css(".story"), ana_moved)
  expect tab.texts(css(".is-gap h2")) == ["Refilling the tank"]
}

test "a split by miles is a gap if it has nobody to go by once the only driver has moved" {
  var form = with_miles(ready_form(), [300, 0, 0, 0])
  form.adopt(answer(:upkeep_equally))
  form.adopt(answer(:unexplained_by_miles))
  form.adopt(answer(:moving_stops))
  tab = open_with(form, "/situations")
  expect tab.texts(css("h1")) == ["1 gap to settle"]
  tab.click("Work through them")
  expect tab.has_text(css(".story"), ana_moved) and tab.texts(css(".is-gap .bill")) == ["$430.01"]

  tab.click("Miles a month")
  tab.type("Miles a month for Ben", "100")
  tab.click("Agreement")
  expect tab.is_visible("Ready to sign.")
  example = worked_example(tab, "A scratch that nobody made")
  expect example.contains("$430.01: Ana pays $322.51 and Ben pays $107.50. (")
  expect not example.contains("moved")
}

test "two terms that part only after a move have to be chosen between" {
  var form = ready_form()
  form.adopt(:addition(Addition { item: :scratch, party: :split(:equally, :stayers) }))
  tab = open_with(form, "/agreement")
  expect tab.texts(css(".unsettled li"))
    == ["A scratch that nobody made. Unexplained scratch, $430.01: our terms disagree."]

  tab.visit("/situations/scratch")
  expect tab.count(css(".moved")) == 1
  tab.click("Use this one: We split damage that nobody can explain equally.")
  expect tab.count(css(".moved")) == 0
  tab.click("Read the agreement")
  expect tab.is_visible("Ready to sign.")
}

test "the rest buy a mover out by share, at the market value or for what the mover put in" {
  set_time_limit(120s)
  tab = open_with(ready_form(), "/situations")
  pick_answer(tab, :buyers_by_share)
  open_story(tab, "An owner wants out")
  tab.type("Who has moved away", "Ben")
  expect tab.has_text(css(".story"), "The car is now worth $12,600.00.")
  expect tab.texts(css(".bill")) == ["$3,150.00"]
  expect shares_on(tab) == ["Ana $1,400.00", "Cleo $1,050.00", "Dev $700.00"]

  pick_answer(tab, :price_refund)
  open_story(tab, "An owner wants out")
  tab.type("Who has moved away", "Ben")
  expect tab.texts(css(".bill")) == ["$4,500.00"]
  expect shares_on(tab) == ["Ana $2,000.00", "Cleo $1,500.00", "Dev $1,000.00"]
}

test "a mover keeps their job or hands it over, and their share of the bill is the same" {
  set_time_limit(120s)
  var form = ready_form()
  form.adopt(naming(:shop_named, 3))
  tab = open_with(form, "/situations")
  for (handover, doer) in [
    (Option.handover_keeps, "Dev does it."),
    (Option.handover_turns, "Whoever's turn it is does it."),
  ] {
    pick_answer(tab, handover)
    expect_standing(tab, situations: 15, terms: 22, is_ready: true)
    open_story(tab, "The brakes start to squeal")
    tab.type("Who has moved away", "Dev")
    expect tab.texts(css(".bill")) == ["$689.99"] and tab.texts(css(".doer")) == [doer]
    expect shares_on(tab) == ["Ana $112.50", "Ben $314.99", "Cleo $195.00", "Dev $67.50"]
  }
}
