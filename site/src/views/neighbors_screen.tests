import test_tabs { css, open_blank_tab, open_tab }
import ../helpers { open_with }
import ../rules/form { even_form_with, ready_form }

with test_tabs

test "neighbors are entered, totaled and kept after a reload" {
  tab = open_tab("/neighbors")
  tab.type("Name of neighbor 1", "Ana")
  tab.type("Money put in by Ana", "4,500.50")
  tab.type("Money put in by Neighbor 3", "2000")
  tab.type("The car", "Blue Fit")
  tab.reload()
  expect tab.texts(css(".total strong")) == ["$6,500.50"]
  expect tab.texts(css(".nameplate")) == ["Ana", "Neighbor 2", "Neighbor 3", "Neighbor 4"]
  expect tab.value("The car") == "Blue Fit"

  tab.type("Money put in by Ana", "")
  tab.press("enter")
  expect tab.texts(css(".total strong")) == ["$2,000.00"]
}

test "an amount that can't be right isn't taken" {
  tab = open_tab("/neighbors")
  for typed in ["300", "-5", "lots", "1.005", "2000000"] {
    tab.type("Money put in by Neighbor 1", typed)
    tab.focus("The car")
    expect tab.texts(css(".total strong")) == ["$300.00"]
  }
}

test "two neighbors with one name are warned" {
  tab = open_tab("/neighbors")
  tab.type("Name of neighbor 1", "Sam")
  expect tab.count(css("small.danger")) == 0
  tab.type("Name of neighbor 4", "sam ")
  expect tab.count(css("small.danger")) == 2
}

test "there can be from two to six neighbors" {
  tab = open_tab("/neighbors")
  for _ in 0..2 { tab.click("Add a neighbor") }
  expect tab.is_disabled("Add a neighbor") and tab.count(css(".remove")) == 6
  for number in [2, 3, 4, 5] { tab.click("Remove Neighbor {number}") }
  expect tab.texts(css(".nameplate")) == ["Neighbor 1", "Neighbor 6"]
  expect tab.count(css(".remove")) == 0
}

test "a burst of typing is undone in one step, and can be redone" {
  tab = open_tab("/neighbors")
  expect tab.is_disabled("Undo")
  for typed in ["A", "An", "Ana"] { tab.type("Name of neighbor 1", typed) }
  tab.click("Remove Ana")
  tab.click("Undo")
  expect tab.value("Name of neighbor 1") == "Ana"
  tab.click("Undo")
  expect tab.value("Name of neighbor 1") == "" and tab.is_disabled("Undo")
  tab.click("Redo")
  expect tab.value("Name of neighbor 1") == "Ana"
}

test "two tabs add to one form, and neither can undo the other's work" {
  (first, second) = (open_tab("/neighbors"), open_tab("/neighbors"))
  first.type("Name of neighbor 1", "Ana")
  second.type("Name of neighbor 2", "Ben")
  expect first.texts(css(".nameplate"))[..2] == ["Ana", "Ben"]
  expect first.is_disabled("Undo")
}

test "a neighbor's figures are printed in the agreement" {
  tab = open_tab("/neighbors")
  tab.type("Miles a month for Neighbor 2", "1,250")
  tab.type("Money put in by Neighbor 2", "40")
  tab.click("Agreement")
  expect tab.texts(css(".owners li"))
    == ["Neighbor 2 put in $40.00 and expects to drive 1,250 miles a month."]
}

test "money is taken with a dollar sign, and a refusal says what the field takes" {
  tab = open_with(even_form_with([]), "/neighbors")
  tab.type("Money put in by Ana", "$4,500.50")
  tab.press("enter")
  expect tab.texts(css(".total strong")) == ["$16,500.50"] and tab.count(css(".toast")) == 0

  for typed in ["2000000", "-3", "abc"] {
    tab.type("Money put in by Ana", typed)
    tab.press("enter")
    expect tab.count(css(".toast")) == 1
    expect tab.has_text(
      css(".toast"),
      "Money put in by Ana: Enter dollars and cents from 0 to 1,000,000.",
    )
    expect tab.texts(css(".total strong")) == ["$16,500.50"]
    expect tab.value("Money put in by Ana") == "4500.50"
  }

  tab.type("Money put in by Ana", "$6,000")
  tab.press("enter")
  expect tab.texts(css(".total strong")) == ["$18,000.00"] and tab.count(css(".toast")) == 0
}

test "miles that are refused stay as they were, and the refusal says what the field takes" {
  tab = open_with(even_form_with([]), "/neighbors")
  tab.type("Miles a month for Ana", each("200.5", "20,001", "$200"))
  tab.focus("The car")
  expect tab.has_text(css(".toast"), "Miles a month for Ana: Enter whole miles from 0 to 20,000.")
  expect tab.value("Miles a month for Ana") == "200" and tab.is_disabled("Undo")
}

test "a browser whose language has a decimal comma can use it" {
  tab = open_blank_tab()
  tab.set_language("de")
  tab.visit("/neighbors")
  tab.type("Money put in by Neighbor 1", "4500,5")
  tab.press("enter")
  expect tab.texts(css(".total strong")) == ["$4,500.50"]
}

test "undoing a mistaken amount brings back the one that was there" {
  tab = open_tab("/neighbors")
  for typed in ["4500", "45"] {
    tab.type("Money put in by Neighbor 1", typed)
    tab.press("enter")
  }

  tab.click("Undo")
  expect tab.value("Money put in by Neighbor 1") == "4500.00"
}

test "an amount isn't lost if the browser's Back button is pressed straight after it" {
  tab = open_tab("/")
  tab.click("Start your agreement")
  tab.type("Money put in by Neighbor 1", "4500")
  tab.back()
  tab.forward()
  expect tab.value("Money put in by Neighbor 1") == "4500.00"
}

test "on a phone, the notice of a refused entry leaves all four steps to be tapped" {
  tab = open_with(ready_form(), "/neighbors")
  tab.resize(390, 740)
  tab.type("Money put in by Cleo", "45e0")
  tab.press("enter")
  for step in ["Questions", "Situations", "Agreement", "Neighbors"] {
    expect tab.has_text(css(".toast"), "Money put in by Cleo")
    expect not tab.bounding_box(css(".toast")).overlaps(tab.bounding_box(step))
    tab.tap(step)
    expect tab.address() == "/{step.lower_ascii()}"
  }
}
