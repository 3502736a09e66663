// Which names a line can be given, and what becomes of those that the neighbors already have.
import test_tabs { BrowserTab, css, open_tab }
import ../golden/old_files { deductible_file }
import ../helpers {
  begin_story, correct_line, expect_standing, name_line, open_file, open_story, open_with,
  pick_line, refusals_on, saved_form, shares_on,
}
import ../rules/form { ready_form }

with test_tabs

const car_cost = "A cost of having the car"

test "an article or a curly apostrophe doesn't make a name new" {
  set_time_limit(180s)
  tab = open_with(ready_form(), "/situations")
  begin_story(tab, "A long day")
  for name in ["the deductible", "A tow", "the lost key", "a guest’s fuel"] {
    name_line(tab, 1, name, car_cost, "5")
    tab.click("Save and try it")
    expect refusals_on(tab) == ["The form already uses “{name}” for a cost or duty."]
  }

  for i, name in ["the towing", "theft", "the parking permit"] {
    name_line(tab, i + 1, name, car_cost, "5")
  }

  tab.click("Save and try it")
  expect tab.texts(css(".finding h2")) == ["The towing", "Theft", "The parking permit"]
  begin_story(tab, "Another day")
  name_line(tab, 1, "parking permit", car_cost, "5")
  tab.click("Save and try it")
  expect refusals_on(tab) == ["You already use “the parking permit” for a cost or duty."]

  open_story(tab, "A long day")
  correct_line(tab, "the parking permit", "parking permit")
  correct_line(tab, "parking permit", "the deductible")
  expect refusals_on(tab) == ["The form already uses “the deductible” for a cost or duty."]
  expect saved_form(tab).custom_stories[0].lines[2].item.phrase() == "parking permit"
}

test "a line that we named “the deductible” before that was refused still works" {
  set_time_limit(180s)
  tab = open_tab("/")
  open_file(tab, deductible_file)
  expect_standing(tab, situations: 16, terms: 22, is_ready: true)
  open_story(tab, "A cracked windshield")
  expect shares_on(tab) == ["Ana $166.67", "Ben $125.00", "Cleo $125.00", "Dev $83.33"]

  tab.click("Change this situation")
  tab.type("Bill for line 1", "600")
  tab.click("Save and try it")
  expect shares_on(tab) == ["Ana $200.00", "Ben $150.00", "Cleo $150.00", "Dev $100.00"]

  begin_story(tab, "A chip in the glass")
  pick_line(tab, 1, "The deductible", "60")
  tab.click("Save and try it")
  correct_line(tab, "the deductible", "the glass deductible")
  expect shares_on(tab) == ["Ana $20.00", "Ben $15.00", "Cleo $15.00", "Dev $10.00"]
  expect_standing(tab, situations: 17, terms: 22, is_ready: true)
  expect tab.texts(css(".clauses li")).last()
    == "22. We split the cost of the glass deductible by ownership share."
}
