// Added terms that cover more than the line that they were added for.
import test_tabs { BrowserTab, css, open_tab }
import ../helpers {
  add_term, expect_standing, open_story, open_with, pick_answer, reopened_every_way, shares_on,
}
import ../rules/form { ready_form }
import ../rules/options { Option }

with test_tabs

fn split_equally(tab: BrowserTab, name: Str, of_sentences: Int) {
  add_term(tab, name, "We split the cost of {name} equally.", of_sentences: of_sentences)
}

fn expect_the_diesel_split(tab: BrowserTab) {
  expect_standing(tab, situations: 15, terms: 23, is_ready: true)
  open_story(tab, "Diesel in the gas tank")
  expect shares_on(tab) == ["Ana $160.03", "Ben $160.03", "Cleo $160.02", "Dev $160.02"]
}

test "an added term for the repair after a breakdown counts for the wrong fuel" {
  set_time_limit(180s)
  tab = open_with(ready_form(), "/questions?topic=repairs")
  tab.click("Clear the answer to: Who pays when the car breaks down?")
  open_story(tab, "Stranded 90 miles from home")
  split_equally(tab, "the repair after a breakdown", of_sentences: 10)
  split_equally(tab, "the tow after a breakdown", of_sentences: 10)
  expect_standing(tab, situations: 15, terms: 22, is_ready: false)

  open_story(tab, "Diesel in the gas tank")
  added = "We split the cost of the repair after a breakdown equally."
  expect tab.texts(css(".is-contradiction .offer q")) == [Option.damage_driver.sentence, added]
  tab.click("Use this one: {added}")
  expect_the_diesel_split(tab)
  for opened in reopened_every_way(tab) { expect_the_diesel_split(opened) }
}

test "an added term for the insurance premium counts for a rise in it" {
  set_time_limit(180s)
  tab = open_with(ready_form(), "/questions?topic=ownership")
  tab.click("Clear the answer to: Who pays for insurance and registration?")
  open_story(tab, "The yearly bills arrive")
  tab.click("Add a term for the insurance premium")
  expect tab.is_visible("It counts for any rise in the premium too.")
  tab.click("Cancel")
  split_equally(tab, "the insurance premium", of_sentences: 7)
  split_equally(tab, "the registration fee", of_sentences: 7)
  expect_standing(tab, situations: 15, terms: 22, is_ready: true)
  open_story(tab, "A crash at the stop sign")
  expect tab.texts(css("#finding-premium_rise li:not(.sum)"))
    == ["Ana $79.19", "Ben $79.19", "Cleo $79.19", "Dev $79.18"]

  pick_answer(tab, :damage_driver_all)
  open_story(tab, "A crash at the stop sign")
  expect tab.texts(css(".is-contradiction h2")) == ["Rise in the premium"]
}
