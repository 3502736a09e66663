import test_tabs { css, open_tab }
import ../rules/stories { Story, form_stories }

with test_tabs

test "the first screen shows a real contradiction, and selects nothing for the visitor" {
  tab = open_tab("/")
  expect tab.texts(css(".offer .sum")) == ["In all $875.50", "In all $875.50"]
  expect tab.has_text(css(".pitch"), "fifteen") and form_stories.size == 15
  tab.click("Start your agreement")
  tab.click("Agreement")
  expect tab.count(css(".clauses")) == 0
}

test "the example opens at once on a blank form" {
  tab = open_tab("/")
  tab.click("Try the example")
  expect tab.texts(css("h1")) == ["4 contradictions and 5 gaps to settle"]
}

test "the example replaces a form that's been begun only if that's confirmed, and it can be undone" {
  tab = open_tab("/neighbors")
  tab.type("Name of neighbor 1", "Zoe")
  tab.click("Shared Car Agreement")
  tab.click("Try the example")
  tab.click("Cancel")
  expect tab.address() == "/"
  tab.click("Try the example")
  tab.click("Replace it")
  tab.click("Neighbors")
  expect tab.value("Name of neighbor 1") == "Ana"
  tab.click("Undo")
  expect tab.value("Name of neighbor 1") == "Zoe"
}

test "starting an agreement after a look at the example keeps none of its answers" {
  for start in ["Start your agreement", "Start your own"] {
    tab = open_tab("/")
    tab.click("Try the example")
    tab.click("Shared Car Agreement")
    tab.click(start)
    tab.click("Agreement")
    expect tab.count(css(".clauses")) == 0 and tab.count(css(".example-note")) == 0
  }
}
