import test_tabs { css }
import ../helpers { open_with, saved_form }
import ../rules/example { example_form }
import ../rules/form { form_with }
import ../rules/stories { cast }

with test_tabs

test "a situation can be tried with other people and another bill, which changes nothing until it's kept" {
  tab = open_with(example_form(), "/situations/crash")
  tab.type("Who had the car", "Dev")
  tab.type("Deductible ($)", "750.01")
  tab.press("enter")
  expect tab.texts(css("#finding-deductible li"))
    == ["Ana $62.51", "Ben $62.50", "Cleo $62.50", "Dev $562.50", "In all $750.01"]
  expect tab.is_disabled("Undo")

  tab.click("Put it back")
  expect tab.value("Deductible ($)") == "1000.00" and tab.has_text(css(".story"), "Ben runs into")
}

test "the driver and the mover are never the same neighbor" {
  tab = open_with(example_form(), "/situations/dent_after_move")
  tab.type("Who had the car", "Ben")
  expect tab.texts(css(".moved .nameplate")) == ["Cleo"]
  tab.visit("/situations/crash")
  tab.type("Who has moved away", "Ben")
  expect tab.has_text(css(".story"), "Ana runs into")
    and tab.texts(css(".moved .nameplate")) == ["Ben"]
  tab.type("Who has moved away", "Nobody")
  expect tab.count(css(".moved")) == 0
}

test "a kept version is tried with the rest and becomes a worked example, until it's removed" {
  set_time_limit(120s)
  tab = open_with(example_form(), "/situations/scratch")
  tab.type("Unexplained scratch ($)", "0.03")
  tab.click("Keep this version")
  expect tab.address() == "/situations/kept/1"
  tab.click("All situations")
  expect tab.texts(css("h2")) == ["Still open 9 of 16", "Settled 7 of 16"]
  tab.click("Agreement")
  expect tab.texts(css(".example li")).last()
    == "Unexplained scratch, $0.03: Ana pays $0.01, Ben pays $0.01 and Cleo pays $0.01. (term 11)"

  tab.visit("/situations/kept/1")
  tab.click("Remove this version")
  expect tab.texts(css("h2")) == ["Still open 9 of 15", "Settled 6 of 15"]
  tab.back()
  expect tab.is_visible("That situation isn't here any more")
}

test "a version that isn't kept is dropped if one of its neighbors leaves the form" {
  tab = open_with(example_form(), "/neighbors")
  tab.click("Add a neighbor")
  tab.click(css("nav a[href='/situations']"))
  tab.click("A crash at the stop sign")
  tab.type("Who had the car", "Neighbor 5")
  tab.click("Undo")
  expect tab.has_text(css(".story"), "Ben runs into")
}

test "a bill follows each key, without rewriting what's being typed" {
  tab = open_with(example_form(), "/situations/scratch")
  tab.type("Unexplained scratch ($)", "")
  for key in ["1", "2", ".", "5"] { tab.press(key) }
  expect tab.value("Unexplained scratch ($)") == "12.5"
  expect tab.texts(css(".sum")) == ["In all $12.50"]
}

test "a bill is taken with a dollar sign" {
  tab = open_with(example_form(), "/situations/breakdown")
  tab.type("Tow ($)", "$700")
  expect tab.texts(css("#finding-tow .bill")) == ["$700.00"]
}

test "a refused bill changes nothing, even if its first keys made a good one" {
  tab = open_with(example_form(), "/situations/breakdown")
  tab.type("Tow ($)", "2000000")
  tab.press("0")
  tab.press("enter")
  expect tab.texts(css("#finding-tow .bill")) == ["$385.00"] and tab.value("Tow ($)") == "385.00"
  expect tab.has_text(css(".toast"), "Tow ($): Enter dollars and cents from 0 to 10,000,000.")
  expect tab.is_disabled("Keep this version")

  tab.type("Tow ($)", "700")
  tab.press("enter")
  expect tab.count(css(".toast")) == 0
  tab.type("Tow ($)", "7")
  tab.press("x")
  tab.focus("Who had the car")
  expect tab.texts(css("#finding-tow .bill")) == ["$700.00"] and tab.count(css(".toast")) == 1
}

test "a bill that's left blank goes back to what it was" {
  tab = open_with(example_form(), "/situations/breakdown")
  for entry in ["700", ""] {
    tab.type("Tow ($)", entry)
    tab.press("enter")
    expect tab.texts(css("#finding-tow .bill")) == ["$700.00"] and tab.value("Tow ($)") == "700.00"
  }
}

test "a version is still there after its gap's link is followed, though the story itself is unchanged" {
  set_time_limit(120s)
  tab = open_with(form_with([:unexplained_equally]), "/situations/scratch")
  tab.type("Who has moved away", "Ben")
  tab.type("Unexplained scratch ($)", "900")
  tab.click("Does an owner who moves away keep paying?")
  tab.click(css("[data-choice=moving_stops]"))
  tab.back()
  expect tab.texts(css(".shares li"))
    == ["Ana $300.00", "Cleo $300.00", "Dev $300.00", "In all $900.00"]

  tab.click("All situations")
  tab.click("A scratch that nobody made")
  expect tab.texts(css(".sum")) == ["In all $430.01"]
}

test "removing a neighbor takes only the versions that they're in, and says so" {
  set_time_limit(120s)
  tab = open_with(form_with([]), "/situations/sale")
  tab.type("Sale price ($)", "9000")
  tab.click("Keep this version")
  tab.visit("/situations/crash")
  tab.type("Who had the car", "Dev")
  tab.click("Keep this version")

  tab.click("Neighbors")
  tab.click("Remove Cleo")
  expect saved_form(tab).what_ifs.map(it => it.story) == [:sale, :crash]
  expect tab.count(css(".toast")) == 0
  tab.click("Remove Dev")
  expect saved_form(tab).what_ifs.map(it => it.story) == [:sale]
  expect tab.has_text(css(".toast"), "The kept situations that named Dev have been taken out too.")
}

test "a kept version can't be removed while a different one is on the screen" {
  var form = example_form()
  form.keep(cast(:sale, 0, none).with_figure(0, 700))
  form.keep(cast(:sale, 0, none).with_figure(0, 9000))
  tab = open_with(form, "/situations/kept/1")
  tab.click("Remove this version")
  tab.click("Selling the car (our version)")
  tab.type("Sale price ($)", "9500")

  // This brings back the sale for $700, which takes this screen's number.
  tab.click("Undo")
  expect tab.texts(css(".bill")) == ["$9,500.00"] and tab.is_disabled("Remove this version")
}

test "a version can be removed just when what's shown is kept, and then that one goes" {
  set_time_limit(120s)

  // A file can hold a kept situation that isn't marked as the neighbors' own, like the last here.
  kept = [
    cast(:sale, 0, none).with_figure(0, 700),
    cast(:sale, 0, 1).with_figure(0, 800),
    cast(:sale, 0, none),
  ]
  var form = example_form()
  for situation in kept { form.keep(situation) }
  tab = open_with(form, "/situations/sale")
  expect not tab.is_visible("Remove this version")
  for index, situation in kept {
    tab.visit("/situations/kept/1")
    tab.type("Sale price ($)", "1")
    expect tab.is_disabled("Remove this version")
    tab.click("Put it back")
    expect tab.value("Sale price ($)") == "{situation.lines[0].figure}"
    tab.click("Remove this version")
    expect saved_form(tab).what_ifs == kept[index + 1..]
  }
}
