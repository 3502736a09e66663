import test_tabs { css, open_tab, role }
import ../helpers { open_story, open_with, pick_answer, saved_form, shares_on }
import ../rules/example { example_form }
import ../rules/form { ready_form }
import ../rules/options { Option }

with test_tabs

test "a gap is filled by a term for just that cost, which can be taken out again" {
  tab = open_with(example_form(), "/situations/lost_key")
  tab.click("Add a term for a lost key")
  expect tab.is_disabled("Add this term")
  tab.click("We split the cost of a lost key by miles driven.")
  tab.click("Add this term")
  expect tab.texts(css(".shares li"))
    == ["Ana $53.64", "Ben $150.20", "Cleo $92.98", "Dev $32.18", "In all $329.00"]

  tab.visit("/questions?topic=damage")
  tab.click("Take out: We split the cost of a lost key by miles driven.")
  tab.visit("/situations/lost_key")
  expect tab.is_visible("Nobody has agreed to pay this.")
}

test "a term that's picked and then canceled isn't added, or picked the next time" {
  tab = open_with(example_form(), "/situations/buyout")
  tab.click("Add a term for changing the title when an owner leaves")
  expect tab.count(css("dialog input")) == 5
  tab.click("Cleo is responsible for changing the title when an owner leaves.")
  tab.press("escape")
  expect tab.count(role(:dialog)) == 0 and tab.is_disabled("Undo")
  tab.click("Add a term for changing the title when an owner leaves")
  expect tab.is_disabled("Add this term")
}

test "a written term is added once, under its own topic, and never when it's blank" {
  tab = open_tab("/questions?topic=guests")
  tab.type("A term in your own words", "  ")
  expect tab.is_disabled("Add to the agreement")
  for _ in 0..2 {
    tab.type("A term in your own words", " No <b>smoking</b>. ")
    tab.click("Add to the agreement")
  }

  expect tab.texts(css(".words")) == ["No <b>smoking</b>."]
  tab.click("Next: Leaving")
  expect tab.texts(css(".words")).is_empty()
}

test "the longest term that the field takes is added whole, beside the one before it" {
  tab = open_tab("/questions?topic=guests")
  written: List<Text> = ["No dogs.", "車".repeat(500)]
  for words in written {
    tab.type("A term in your own words", words)
    tab.click("Add to the agreement")
  }

  tab.click("Agreement")
  expect tab.texts(css(".clauses span")) == written
}

test "a half-written term waits under its topic" {
  tab = open_tab("/questions?topic=guests")
  tab.type("A term in your own words", "No dogs")
  tab.click("Next: Leaving")
  expect tab.value("A term in your own words") == ""
  tab.click(css("[role=tab]:nth-child(5)"))
  expect tab.value("A term in your own words") == "No dogs"
}

test "taking out a choice keeps both answers, and brings their contradiction back" {
  tab = open_with(example_form(), "/situations/wrong_fuel")
  tab.click(css(".offer:first-child button"))
  tab.visit("/questions?topic=damage")
  expect tab.count(css(".trouble a", text: "Diesel in the gas tank")) == 0
  expect tab.texts(css(".words")) == [
    "For a repair after an owner uses the wrong fuel, you chose “{Option.breakdown_equally.sentence}” over “{Option.damage_driver_first.sentence}”",
  ]
  tab.click(css("#own-terms li button"))
  expect tab.count(css(".trouble a", text: "Diesel in the gas tank")) == 1
}

test "a pasted term that's too long waits whole, until it's been shortened" {
  tab = open_tab("/questions?topic=fuel")
  ending = "Dev pays for all of the fuel, unless he is away."
  pasted = "We talked. ".repeat(43) + ending
  tab.paste("A term in your own words", pasted)
  expect tab.value("A term in your own words").ends_with(ending)
  expect tab.is_disabled("Add to the agreement")
  expect tab.is_visible("A term can have up to 500 characters, and this has 521.")

  tab.type("A term in your own words", ending)
  tab.click("Add to the agreement")
  expect tab.texts(css(".words")) == [ending]
}

test "a half-written term outlasts a reload, and isn't in the agreement until it's added" {
  tab = open_tab("/questions?topic=guests")
  tab.type("A term in your own words", "No dogs")
  tab.visit("/agreement")
  expect tab.count(css(".clauses")) == 0
  tab.visit("/questions?topic=guests")
  expect tab.value("A term in your own words") == "No dogs"

  tab.click("Add to the agreement")
  tab.reload()
  expect tab.value("A term in your own words") == "" and tab.texts(css(".words")) == ["No dogs"]
}

test "choosing one term over two is listed as two choices, and taking out one takes both" {
  set_time_limit(120s)
  tab = open_with(ready_form(), "/situations")
  pick_answer(tab, :damage_equally)
  pick_answer(tab, :guests_banned)
  before = saved_form(tab)
  open_story(tab, "The guest stops answering")
  quarters: List<Text> = ["Ana $218.88", "Ben $218.88", "Cleo $218.87", "Dev $218.87"]
  expect tab.count(css(".offer")) == 3
  expect shares_on(tab) == ["Ben $875.50"] + quarters + ["Ben $875.50"]
  tab.click("Use this one: {Option.damage_equally.sentence}")
  expect shares_on(tab) == quarters

  tab.click("Agreement")
  expect tab.texts(css(".clauses span")).filter(words => words.starts_with("For ")).sorted() == [
    "For damage done by a guest, term 11 applies and term 15 doesn't.",
    "For damage done by a guest, term 11 applies and term 16 doesn't.",
  ]

  tab.visit("/questions?topic=guests")
  expect tab.count(css(".words")) == 2
  tab.click(css("#own-terms li:first-child button"))
  expect tab.count(css(".words, .toast")) == 0 and saved_form(tab) == before
}
