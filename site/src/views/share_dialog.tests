import test_tabs { css, open_tab, role }
import ../golden/old_files { ready_file, ready_text }
import ../helpers { agreement_text, copy_link, expect_standing, open_file, open_with }
import ../rules/example { example_form }

with test_tabs

test "a link carries the agreement to another browser, which takes it only when asked" {
  sender = open_with(example_form(), "/agreement")
  link = copy_link(sender)
  neighbor = open_tab(link, browser: "phone")
  expect neighbor.is_visible("It's for Ana, Ben, Cleo and Dev, and has 19 terms so far.")
  expect neighbor.is_disabled("Undo")
  neighbor.click("Open it")
  expect neighbor.texts(css(".clauses li")) == sender.texts(css(".clauses li"))
  neighbor.visit(link.first_bytes(208))
  expect neighbor.is_visible("This link can't be read")
}

test "a saved file brings the form back after starting over, and a wrong file changes nothing" {
  tab = open_with(example_form(), "/neighbors")
  tab.type("The car", "Our own Fit")
  tab.click("Share")
  tab.click("Save a file")
  tab.click("Start over")
  tab.click("Replace it")
  expect tab.value("Name of neighbor 1") == "" and tab.count(role(:dialog)) == 0

  tab.add_file("saved.json", "application/json", tab.downloads()[0].text().bytes)
  tab.add_file("other.json", "application/json", "\{}")
  tab.click("Share")
  tab.type(css("input[type=file]"), "other.json")
  expect tab.is_visible("That isn't a file that this page saved, or it's been damaged.")
  tab.type(css("input[type=file]"), "saved.json")
  expect tab.value("Name of neighbor 1") == "Ana"
}

test "the neighbors are told if what was saved can't be read" {
  tab = open_tab("/")
  expect tab.count(css(".unreadable")) == 0
  tab.store(:unsent, "shared-car", "\{broken")
  tab.reload()
  expect tab.count(css(".unreadable")) == 1
}

test "a file from before there were situations of our own opens with 15, and the same agreement" {
  tab = open_tab("/")
  open_file(tab, ready_file)
  expect_standing(tab, situations: 15, terms: 21, is_ready: true)
  expect agreement_text(tab) == ready_text
}
