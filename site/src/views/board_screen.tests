import test_tabs { css, open_tab }
import ../helpers { open_with }
import ../rules/example { example_form }

with test_tabs

test "a blank form has only gaps" {
  tab = open_tab("/situations")
  expect tab.texts(css("h1")) == ["30 gaps to settle"]
  expect tab.texts(css("h2")) == ["Still open 15 of 15"]
  expect tab.is_visible("Answer the questions first")
}

test "the board counts and lists what's open" {
  tab = open_with(example_form(), "/situations")
  expect tab.texts(css("h1")) == ["4 contradictions and 5 gaps to settle"]
  expect tab.texts(css("h2")) == ["Still open 9 of 15", "Settled 6 of 15"]
  expect tab.texts(css("nav .badge")) == ["9"]
  expect ["settled", "gap", "contradiction"].map(name => tab.count(css(".progress .is-{name}")))
    == [6, 5, 4]
  expect tab.texts(css(".lines li:has(strong) > span")).map(text => Text(text.trim())) == [
    "Renewing on time",
    "Tow, $385.00",
    "Draining the tank, $640.10",
    "Replacement key, $329.00",
    "Guest's fuel, $41.18",
    "Guest's dent, $875.50",
    "Guest's dent, $875.50",
    "Renewing on time",
    "Changing the title",
  ]
}

test "the open situations can be gone through in order, and round again" {
  tab = open_with(example_form(), "/situations")
  tab.click("Work through them")
  expect tab.address() == "/situations/yearly_bills"
  tab.click("Next open situation")
  expect tab.address() == "/situations/breakdown"
  tab.visit("/situations/buyout")
  tab.click("Next open situation")
  expect tab.address() == "/situations/yearly_bills"
}

test "a question shows the contradictions that its answer is part of, as it's given" {
  tab = open_with(example_form(), "/questions?topic=fuel")
  expect tab.texts(css("#question-fuel .trouble a")) == ["A cousin borrows it for the weekend"]
  expect tab.count(css("#question-tickets .trouble")) == 0
  tab.click(css("[data-choice=tickets_driver]"))
  expect tab.texts(css("#question-tickets .trouble a")) == ["A cousin borrows it for the weekend"]
  expect tab.texts(css("aside h3")) == ["Back from the coast on fumes"]
}

test "a card names whoever has a job or a whole bill" {
  tab = open_with(example_form(), "/questions?topic=guests")
  expect tab.texts(css("aside .doer")) == ["Ana", "Ana", "Cleo", "Cleo"]
}
