// Whole jobs done by correcting a line, with figures that were worked out by hand.
import test_tabs { BrowserTab, css, open_tab }
import ../helpers {
  add_term, agreement_text, begin_story, correct_line, expect_standing, name_line, open_story,
  open_with, pick_line, reopened_every_way, saved_form, shares_on,
}
import ../rules/form { ready_form }

with test_tabs

fn last_terms(tab: BrowserTab) -> List<Text> {
  tab.click("Agreement")
  tab.texts(css(".clauses:last-of-type li"))
}

fn with_a_misspelled_permit() -> BrowserTab {
  tab = open_with(ready_form(), "/situations")
  begin_story(tab, "The permit runs out")
  name_line(tab, 1, "the parkng permit", "A cost of having the car", "$180.01")
  name_line(tab, 2, "renewing the permit", "A job")
  tab.click("Save and try it")
  split = "We split the cost of the parkng permit by ownership share."
  add_term(tab, "the parkng permit", split, of_sentences: 7)
  add_term(tab, "renewing the permit", "We take turns renewing the permit.", of_sentences: 5)
  begin_story(tab, "The permit goes up")
  pick_line(tab, 1, "The parkng permit", "$240.02")
  tab.click("Save and try it")
  tab
}

fn expect_the_permit_as(tab: BrowserTab, name: Str, heading: Str) {
  expect_standing(tab, situations: 17, terms: 23, is_ready: true)
  expect last_terms(tab) == [
    "22. We split the cost of {name} by ownership share.",
    "23. We take turns renewing the permit.",
  ]
  expect agreement_text(tab).ends_with("""
    The permit runs out
    - {heading}, $180.01: Ana pays $60.01, Ben pays $45.00, Cleo pays $45.00 and Dev pays $30.00. (terms 1 and 22)
    - Renewing the permit: Whoever's turn it is does it. (term 23)

    The permit goes up
    - {heading}, $240.02: Ana pays $80.01, Ben pays $60.01, Cleo pays $60.00 and Dev pays $40.00. (terms 1 and 22)

    """)
}

// How often the word is on the paper, in "Settled bills" and in the list to pick from.
fn uses_of(tab: BrowserTab, word: Str) -> List<Int> {
  tab.click("Agreement")
  on_paper = tab.texts(css(".paper li"))
  tab.click(css("nav a[href='/situations']"))
  tab.click("Settled bills")
  in_bills = tab.texts(css("tbody tr"))
  tab.click("Add a situation of your own")
  [on_paper, in_bills, tab.texts(css("option"))].map(all => all.count(it => it.contains(word)))
}

test "a misspelled permit is corrected in both situations and its term, until one Undo" {
  set_time_limit(180s)
  tab = with_a_misspelled_permit()
  correct_line(tab, "the parkng permit", "the parking permit")
  expect_the_permit_as(tab, "the parking permit", "The parking permit")
  expect uses_of(tab, "parkng") == [0, 0, 0] and uses_of(tab, "parking permit") == [3, 2, 1]

  tab.click("Undo")
  expect uses_of(tab, "parkng") == [3, 2, 1]
  expect_the_permit_as(tab, "the parkng permit", "The parkng permit")
}

test "just its capitals can be corrected, and are the same after a reload, from a link and from a file" {
  set_time_limit(180s)
  tab = with_a_misspelled_permit()
  correct_line(tab, "the parkng permit", "the parking permit")
  correct_line(tab, "the parking permit", "the Zone B permit")
  correct_line(tab, "the Zone B permit", "the zone B permit")
  for opened in reopened_every_way(tab) {
    expect_the_permit_as(opened, "the zone B permit", "The zone B permit")
  }
}

test "tolls can be given to the driver once they're a cost from a trip" {
  set_time_limit(180s)
  tab = open_with(ready_form(), "/situations")
  begin_story(tab, "Over the bridge")
  name_line(tab, 1, "tolls", "A cost of having the car", "$23.50")
  tab.click("Save and try it")
  tab.click("Add a term for tolls")
  expect tab.count(css("dialog input")) == 7 and tab.count(css(".story")) == 0
  tab.click("Cancel")
  tab.click("Agreement")
  expect tab.texts(css(".unsettled li"))
    == ["Over the bridge. Tolls, $23.50: no term settles this."]

  open_story(tab, "Over the bridge")
  correct_line(tab, "tolls", "tolls", kind: "A cost from an owner's trip")
  expect tab.texts(css(".story, .is-gap h2")) == ["Ana had the car.", "Tolls"]
  add_term(tab, "tolls", "Whoever was driving pays for tolls.", of_sentences: 10)
  expect shares_on(tab) == ["Ana $23.50"]
}

test "tolls become a pass in one correction, which leaves our story as we typed it" {
  set_time_limit(180s)
  tab = open_with(ready_form(), "/situations")
  begin_story(tab, "Over the bridge")
  tab.type("Story, if you like", "We pay tolls every week.")
  name_line(tab, 1, "tolls", "A cost from an owner's trip", "$23.50")
  tab.click("Save and try it")
  add_term(tab, "tolls", "We split the cost of tolls by miles driven.", of_sentences: 10)
  before = saved_form(tab)

  correct_line(tab, "tolls", "the bridge pass", kind: "A cost of having the car")
  expect_standing(tab, situations: 16, terms: 22, is_ready: true)
  expect last_terms(tab) == ["22. We split the cost of the bridge pass by miles driven."]
  expect agreement_text(tab).ends_with("""
    Over the bridge
    We pay tolls every week.
    - The bridge pass, $23.50: Ana pays $3.83, Ben pays $10.73, Cleo pays $6.64 and Dev pays $2.30. (term 22)

    """)

  tab.click("Undo")
  expect saved_form(tab) == before
  expect tab.texts(css(".example p")).last() == "We pay tolls every week. Ana had the car."
}

test "washing keeps its term as a job after a trip, and can then go to whoever had the car" {
  set_time_limit(180s)
  tab = open_with(ready_form(), "/situations")
  begin_story(tab, "Mud to the roof")
  name_line(tab, 1, "washing the car", "A job")
  tab.click("Save and try it")
  add_term(tab, "washing the car", "We take turns washing the car.", of_sentences: 5)
  correct_line(tab, "washing the car", "washing the car", kind: "A job after a trip")
  expect_standing(tab, situations: 16, terms: 22, is_ready: true)
  expect last_terms(tab) == ["22. We take turns washing the car."]

  open_story(tab, "Mud to the roof")
  tab.click("Change the term for washing the car")
  expect tab.count(css("dialog input")) == 6
  expect tab.is_visible("The owner who had the car is responsible for washing the car.")
}

test "of a write-off, only the payout's name can be corrected, and not to a blank or a long one" {
  set_time_limit(180s)
  tab = open_with(ready_form(), "/situations")
  begin_story(tab, "The car is written off")
  pick_line(tab, 1, "Deductible", "$2,500")
  name_line(tab, 2, "the payout", "Money that we receive", "$11,350.01")
  tab.click("Save and try it")
  before = saved_form(tab)
  expect tab.texts(css(".finding:has([aria-label^=Correct]) h2")) == ["The payout"]

  tab.click("Correct this line: the payout")
  expect tab.is_visible("Its kind is “Money that we receive”, which can't be changed.")
  expect tab.count(css("dialog select")) == 0
  refused: List<(Text, Text)> = [
    (" ", "Give this line a name."),
    ("w".repeat(61), "Enter up to 60 characters. This has 61."),
  ]
  for (name, advice) in refused {
    tab.type("Name", name)
    tab.click("Save the correction")
    expect tab.texts(css("dialog [role=alert]")) == [advice] and tab.is_focused("Name")
    expect tab.value("Name") == name and saved_form(tab) == before
  }

  tab.type("Name", "the windfall")
  tab.click("Cancel")
  expect saved_form(tab) == before

  tab.click("Correct this line: the payout")
  expect tab.value("Name") == "the payout"
  tab.type("Name", "the insurer's payout")
  tab.click("Save the correction")
  expect tab.texts(css(".is-gap h2, .is-gap .bill")) == ["The insurer's payout", "$11,350.01"]
}
