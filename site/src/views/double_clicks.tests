// What a double click leaves on the form, and in a situation that's being made.
import test_tabs { BrowserTab, css, wait }
import ../helpers { begin_story, name_line, open_with }
import ../rules/form { ready_form }

with test_tabs

pub fn begin_three_lines(tab: BrowserTab) {
  begin_story(tab, "Parking")
  for i, (name, bill) in [("the permit", "180"), ("the visitor pass", "25"), ("the garage", "90")] {
    name_line(tab, i + 1, name, "A cost of having the car", bill)
  }
}

pub fn lines_on(tab: BrowserTab) -> List<Text> {
  List
    .filled_by(tab.count(css(".card.line")), i => i + 1)
    .map(number => "{tab.value("Name of line {number}")} {tab.value("Bill for line {number}")}")
}

test "a double click removes one line" {
  set_time_limit(120s)
  tab = open_with(ready_form(), "/situations")
  begin_three_lines(tab)
  tab.double_click("Remove line 1")
  expect lines_on(tab) == ["the visitor pass 25", "the garage 90"]
  wait(1s)
  tab.click("Remove line 1")
  expect lines_on(tab) == ["the garage 90"]
}

test "a double click takes out one written term, and a later click takes the next" {
  set_time_limit(120s)
  tab = open_with(ready_form(), "/questions?topic=fuel")
  written: List<Text> = ["Use regular.", "Keep receipts.", "Never under a quarter tank."]
  for words in written {
    tab.type("A term in your own words", words)
    tab.click("Add to the agreement")
  }

  tab.double_click("Take out: Use regular.")
  expect tab.texts(css(".words")) == written[1..]
  wait(1s)
  tab.click("Take out: Keep receipts.")
  expect tab.texts(css(".words")) == written[2..]
}
