// Situations in which one line says what caused another, with figures that were worked out by hand.
import test_tabs { BrowserTab, css }
import ../helpers {
  add_term, agreement_text, begin_story, expect_standing, name_line, open_story, open_with,
  pick_answer, pick_line, shares_on,
}
import ../rules/custom { story_with }
import ../rules/form { ready_form }
import ../rules/options { Option }

with test_tabs

fn add_a_guests_crash(tab: BrowserTab) {
  begin_story(tab, "A guest crashes")
  pick_line(tab, 1, "Guest's dent", "900")
  pick_line(tab, 2, "Rise in the premium", "300")
  pick_line(tab, 3, "Tow", "200")
  tab.click("The guest pays")
  tab.click("Save and try it")
}

test "a guest who crashes pays the rise and the tow, or else whoever stands behind them does" {
  set_time_limit(180s)
  tab = open_with(ready_form(), "/situations")
  pick_answer(tab, :damage_driver_all)
  open_story(tab, "A crash at the stop sign")
  tab.click("Use this one: {Option.damage_driver_all.sentence}")
  add_a_guests_crash(tab)
  expect shares_on(tab) == ["The guest $900.00", "The guest $300.00", "The guest $200.00"]
  driven = "This situation has “Guest's dent”, so the guest counts as the driver for this."
  expect tab.texts(css("#finding-premium_rise .cause")) == [driven]
  expect tab.texts(css("#finding-tow .cause")) == [
    driven,
    "This situation has “Guest's dent”, so this counts as caused by a driver's mistake.",
  ]
  expect_standing(tab, situations: 16, terms: 22, is_ready: true)

  open_story(tab, "A guest crashes")
  tab.click("Change this situation")
  tab.click("The guest won't pay")
  tab.click("Save and try it")
  paper = agreement_text(tab)
  expect paper.contains("18. {Option.guest_unpaid_host.sentence}") and paper.ends_with("""
    Ana lent the car to a guest. The guest was driving for the rise in the premium and the tow. A driver's mistake caused the tow. The guest won't pay.
    - Guest's dent, $900.00: Ana pays $900.00. (terms 11, 17 and 18)
    - Rise in the premium, $300.00: Ana pays $300.00. (terms 11, 15 and 18)
    - Tow, $200.00: Ana pays $200.00. (terms 9 and 18)

    """)

  pick_answer(tab, :guest_unpaid_equally)
  open_story(tab, "A guest crashes")
  expect shares_on(tab) == ["$225.00", "$75.00", "$50.00"].flat_map(
    share => ["Ana", "Ben", "Cleo", "Dev"].map(name => "{name} {share}")
  )
  open_story(tab, "A crash at the stop sign")
  expect shares_on(tab) == ["Ben $1,000.00", "Ben $316.75"]
}

test "a guest's dent changes who was driving and not which terms apply, and their fuel does neither" {
  set_time_limit(180s)
  tab = open_with(ready_form(), "/situations")
  add_a_guests_crash(tab)
  rise: List<Text> = ["Ana $100.00", "Ben $75.00", "Cleo $75.00", "Dev $50.00"]
  expect shares_on(tab) == ["The guest $900.00"] + rise + ["The guest $200.00"]
  expect agreement_text(tab).contains("Cleo pays $75.00 and Dev pays $50.00. (terms 1 and 2)")

  open_story(tab, "A guest crashes")
  tab.click("Change this situation")
  pick_line(tab, 1, "Guest's fuel", "40")
  tab.click("Save and try it")
  expect shares_on(tab) == ["The guest $40.00"] + rise + ["Ana $200.00"]
  expect tab.count(css(".cause")) == 0
}

test "a tow after a mistake isn't split under the term that leaves it out" {
  set_time_limit(180s)
  tab = open_with(ready_form(), "/situations")
  begin_story(tab, "Diesel, and a tow")
  pick_line(tab, 1, "Draining the tank", "640")
  pick_line(tab, 2, "Tow", "385")
  tab.click("Save and try it")
  expect shares_on(tab) == ["Ana $640.00", "Ana $385.00"]

  pick_answer(tab, :breakdown_by_miles)
  open_story(tab, "Diesel, and a tow")
  expect shares_on(tab) == ["Ana $640.00"] and tab.texts(css(".is-gap h2")) == ["Tow"]
  expect tab.texts(css(".is-gap p")) == [
    "This situation has “Draining the tank”, so this counts as caused by a driver's mistake.",
    "Nobody has agreed to pay this.",
    "That answer leaves out a driver's mistake. You can change the answer, or change this situation and name a line of your own in place of this one.",
  ]
  expect tab.texts(css(".is-gap a")) == ["Who pays when the car breaks down?"]
  expect_standing(tab, situations: 16, terms: 21, is_ready: false)

  open_story(tab, "Diesel, and a tow")
  tab.click("Change this situation")
  pick_line(tab, 1, "Deductible", "1,000")
  tab.click("Save and try it")
  expect shares_on(tab) == ["Ana $1,000.00"] and tab.texts(css(".is-gap h2")) == ["Tow"]
  open_story(tab, "Stranded 90 miles from home")
  expect tab.texts(css("#finding-tow li:not(.sum)"))
    == ["Ana $62.77", "Ben $175.76", "Cleo $108.81", "Dev $37.66"]

  open_story(tab, "Diesel, and a tow")
  tab.click("Change this situation")
  name_line(tab, 2, "the tow after a mistake", "A cost from an owner's trip", "385")
  tab.click("Save and try it")
  sentence = "Whoever was driving pays for the tow after a mistake."
  add_term(tab, "the tow after a mistake", sentence, of_sentences: 10)
  expect shares_on(tab) == ["Ana $1,000.00", "Ana $385.00"]
  expect_standing(tab, situations: 16, terms: 22, is_ready: true)
}

test "a term that's added for that tow covers every tow, and isn't offered again once it has lost" {
  set_time_limit(180s)
  var form = ready_form()
  form.put_story(story_with([:misfuel, :tow]))
  tab = open_with(form, "/situations")
  pick_answer(tab, :breakdown_by_miles)
  open_story(tab, "Our story 1")
  tab.click("Add a term for the tow after a breakdown")
  expect tab.is_visible("It counts in every situation, whatever caused the breakdown.")
  tab.click("Ben pays for the tow after a breakdown.")
  tab.click("Add this term")
  expect shares_on(tab) == ["Ana $100.00", "Ben $100.00"]

  open_story(tab, "Stranded 90 miles from home")
  tab.click("Use this one: {Option.breakdown_by_miles.sentence}")
  open_story(tab, "Our story 1")
  expect tab.has_text(css(".is-gap"), "That answer leaves out a driver's mistake.")
  expect tab.texts(css(".is-gap button")) == ["Reopen the choice"]
}

fn add_two_crashes(tab: BrowserTab, about_the_guest: Str) {
  begin_story(tab, "Two crashes")
  pick_line(tab, 1, "Guest's dent", "900")
  pick_line(tab, 2, "Breakdown repair", "700.01")
  pick_line(tab, 3, "Deductible", "1,000")
  tab.click(about_the_guest)
  tab.click("Save and try it")
}

test "a repair beside two crashes is the guest's, and a gap under the answer that leaves it out" {
  set_time_limit(180s)
  tab = open_with(ready_form(), "/situations")
  add_two_crashes(tab, "The guest pays")
  expect tab.texts(css(".story")) == [
    "Ana had the car, and lent it to a guest. The guest was driving for the breakdown repair. A driver's mistake caused the breakdown repair.",
  ]
  expect shares_on(tab) == ["The guest $900.00", "The guest $700.01", "Ana $1,000.00"]
  expect_standing(tab, situations: 16, terms: 21, is_ready: true)

  pick_answer(tab, :breakdown_by_miles)
  open_story(tab, "Two crashes")
  expect tab.texts(css(".is-gap h2")) == ["Breakdown repair"]
  expect shares_on(tab) == ["The guest $900.00", "Ana $1,000.00"]
}

test "if that guest won't pay, the owners who stay split the dent and the repair" {
  set_time_limit(180s)
  tab = open_with(ready_form(), "/situations")
  add_two_crashes(tab, "The guest won't pay")
  pick_answer(tab, :guest_unpaid_equally)
  pick_answer(tab, :moving_standing)
  open_story(tab, "Two crashes")
  tab.type("Who had the car", "Cleo")
  tab.type("Who has moved away", "Ben")
  dent: List<Text> = ["Ana $300.00", "Cleo $300.00", "Dev $300.00"]
  repair: List<Text> = ["Ana $233.34", "Cleo $233.34", "Dev $233.33"]
  expect shares_on(tab) == dent + repair + ["Cleo $1,000.00"]
}
