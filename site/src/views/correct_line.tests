// Every page test that corrects a line, with figures that were worked out by hand.
import test_tabs { BrowserTab, css, open_tab }
import ../golden/old_files { deductible_file }
import ../helpers {
  add_term, agreement_text, begin_story, correct_line, expect_standing, name_line, open_file,
  open_story, open_with, pick_line, refusals_on, reopened_every_way, saved_form, shares_on,
}
import ../rules/form { Form, adding, fullest_form, ready_form, with_sample_items, with_two_bridges }
import ../rules/items { Item, permit, sample_items, tolls }

with test_tabs

fn with_the_driver_paying(line: Item = tolls) -> Form {
  var form = with_two_bridges(line)
  form.adopt(adding(line, :driver))
  form
}

const bridge_pass = Item.custom(CustomItem { name: "the bridge pass", kind: :trip_cost })

test "a line is corrected from any situation that has it, as one step to undo" {
  set_time_limit(120s)
  tab = open_with(with_the_driver_paying(), each("/situations/ours-1", "/situations/ours-2"))
  tab.click("Correct this line: tolls")
  expect tab.value("Name") == "tolls" and tab.value("Kind") == "trip_cost"
  tab.type("Name", " the bridge pass ")
  tab.press("enter")
  expect saved_form(tab) == with_the_driver_paying(bridge_pass)
    and tab.count(css("dialog, .toast")) == 0
  expect tab.is_focused(css("#finding-{bridge_pass.slug()}"))

  tab.click("Undo")
  expect saved_form(tab) == with_the_driver_paying() and tab.is_disabled("Undo")
  tab.click("Redo")
  expect saved_form(tab) == with_the_driver_paying(bridge_pass)
}

test "each line is offered just the kinds that it can have" {
  set_time_limit(120s)
  tab = open_with(with_sample_items(ready_form()), "/situations/ours-1")
  costs: List<Text> = ["A cost of having the car", "A cost from an owner's trip"]
  jobs: List<Text> = ["A job", "A job after a trip"]
  for i, kinds in [costs, costs, [], jobs, jobs, []] {
    tab.click("Correct this line: {sample_items[i].phrase()}")
    expect tab.texts(css("dialog option")) == kinds
    expect tab.has_text(css("dialog"), "can't be changed") == kinds.is_empty()
    tab.click("Save the correction")
  }

  expect saved_form(tab) == with_sample_items(ready_form()) and tab.is_disabled("Undo")
}

test "a kind that the term doesn't fit is refused with the name, until the term is changed" {
  set_time_limit(120s)
  tab = open_with(with_the_driver_paying(), "/situations/ours-1")
  correct_line(tab, "tolls", "the bridge pass", kind: "A cost of having the car")
  expect refusals_on(tab) == [
    "Your term “Whoever was driving pays for tolls.” only makes sense after a trip. Change that term or take it out, and then correct the kind.",
  ]
  expect tab.is_focused("Kind") and tab.value("Name") == "the bridge pass"
  tab.press("escape")
  expect saved_form(tab) == with_the_driver_paying() and tab.is_disabled("Undo")

  tab.click("Change the term for tolls")
  tab.click("Cleo pays for tolls.")
  tab.click("Use this term")
  correct_line(tab, "tolls", "the bridge pass", kind: "A cost of having the car")
  expect tab.texts(css("q")) == ["Cleo pays for the bridge pass."]
}

test "a correction goes by what another tab has done since it was begun" {
  set_time_limit(120s)
  tab = open_with(with_the_driver_paying(), "/situations/ours-1")
  other = open_tab("/situations/ours-2")
  tab.click("Correct this line: tolls")
  tab.type("Name", "the pass")
  correct_line(other, "the parking permit", "The Pass")
  tab.click("Save the correction")
  expect refusals_on(tab) == ["You already use “The Pass” for a cost or duty."]

  correct_line(other, "tolls", "bridge tolls")
  expect tab.count(css("dialog")) == 0 and tab.texts(css(".finding h2")) == ["Bridge tolls"]
}

fn our_options(tab: BrowserTab) -> List<Text> {
  tab.texts(css("optgroup[label='Yours so far'] option"))
}

test "a half-made situation follows the correction of a line that it picked, and Undo and Redo" {
  set_time_limit(120s)
  tab = open_with(with_the_driver_paying(), "/situations")
  begin_story(tab, "A third bridge")
  pick_line(tab, 1, "Tolls", "7")
  open_story(tab, "Our story 1")
  correct_line(tab, "tolls", "the bridge pas")
  correct_line(tab, "the bridge pas", "the bridge pass")
  tab.click("All situations")
  tab.click("Add a situation of your own")
  for (step, heading) in [
    ("Undo", "The bridge pas"), ("Undo", "Tolls"), ("Redo", "The bridge pas"),
  ] {
    tab.click(step)
    expect our_options(tab) == [heading, "The parking permit"]
  }

  tab.click("Redo")
  tab.reload()
  expect our_options(tab) == ["The bridge pass", "The parking permit"]
  tab.click("Save and try it")
  expect tab.texts(css("h1, .bill, q"))
    == ["A third bridge", "$7.00", "Whoever was driving pays for the bridge pass."]
}

test "unsaved changes to a situation with the line go with the correction, and return with Undo" {
  set_time_limit(120s)
  tab = open_with(with_the_driver_paying(), "/situations/change/1")
  tab.type("Title", "Under the bridge")
  open_story(tab, "Our story 1")
  tab.type("Tolls ($)", "7")
  correct_line(tab, "tolls", "the bridge pass")
  expect tab.texts(css(".finding h2, .bill")) == ["The bridge pass", "$23.50"]
  tab.click("Change this situation")
  expect tab.value("Title") == "Our story 1" and tab.value("Line 1") == bridge_pass.slug()
  tab.click("Undo")
  expect tab.value("Title") == "Under the bridge" and tab.value("Line 1") == tolls.slug()
}

test "the longest name and the longest refusal fit a phone and a desk" {
  set_time_limit(120s)
  var form = fullest_form("W")
  line = copy form.custom_stories[0].lines[1].item
  form.adopt(adding(line, :driver_first))
  tab = open_with(form, "/situations/ours-1")
  width = each(360, 1280)
  tab.resize(width, 640)
  correct_line(tab, line.phrase(), "M".repeat(60), kind: "A cost of having the car")
  (box, advice) = (tab.bounding_box(css("dialog")), tab.bounding_box(css("dialog [role=alert]")))
  expect box.x >= 0 and box.x + box.width <= F64(width)
  expect not tab.overflows_horizontally(css("html, dialog"))
  expect box.y <= advice.y and advice.y + advice.height <= min(640, box.y + box.height)

  tab.type("Kind", "A cost from an owner's trip")
  expect tab.count(css("dialog [role=alert]")) == 0
  tab.click("Save the correction")
  expect tab.texts(css(".finding h2"))[1] == "M".repeat(60)
}

fn last_terms(tab: BrowserTab) -> List<Text> {
  tab.click("Agreement")
  tab.texts(css(".clauses:last-of-type li"))
}

fn with_a_misspelled_permit() -> BrowserTab {
  tab = open_with(ready_form(), "/situations")
  begin_story(tab, "The permit runs out")
  name_line(tab, 1, "the parkng permit", "A cost of having the car", "$180.01")
  name_line(tab, 2, "renewing the permit", "A job")
  tab.click("Save and try it")
  split = "We split the cost of the parkng permit by ownership share."
  add_term(tab, "the parkng permit", split, of_sentences: 7)
  add_term(tab, "renewing the permit", "We take turns renewing the permit.", of_sentences: 5)
  begin_story(tab, "The permit goes up")
  pick_line(tab, 1, "The parkng permit", "$240.02")
  tab.click("Save and try it")
  tab
}

fn expect_the_permit_as(tab: BrowserTab, name: Str, heading: Str) {
  expect_standing(tab, situations: 17, terms: 23, is_ready: true)
  expect last_terms(tab) == [
    "22. We split the cost of {name} by ownership share.",
    "23. We take turns renewing the permit.",
  ]
  expect agreement_text(tab).ends_with("""
    The permit runs out
    - {heading}, $180.01: Ana pays $60.01, Ben pays $45.00, Cleo pays $45.00 and Dev pays $30.00. (terms 1 and 22)
    - Renewing the permit: Whoever's turn it is does it. (term 23)

    The permit goes up
    - {heading}, $240.02: Ana pays $80.01, Ben pays $60.01, Cleo pays $60.00 and Dev pays $40.00. (terms 1 and 22)

    """)
}

// How often the word is on the paper, in "Settled bills" and in the list to pick from.
fn uses_of(tab: BrowserTab, word: Str) -> List<Int> {
  tab.click("Agreement")
  on_paper = tab.texts(css(".paper li"))
  tab.click(css("nav a[href='/situations']"))
  tab.click("Settled bills")
  in_bills = tab.texts(css("tbody tr"))
  tab.click("Add a situation of your own")
  [on_paper, in_bills, tab.texts(css("option"))].map(all => all.count(it => it.contains(word)))
}

test "a misspelled permit is corrected in both situations and its term, until one Undo" {
  set_time_limit(180s)
  tab = with_a_misspelled_permit()
  correct_line(tab, "the parkng permit", "the parking permit")
  expect_the_permit_as(tab, "the parking permit", "The parking permit")
  expect uses_of(tab, "parkng") == [0, 0, 0] and uses_of(tab, "parking permit") == [3, 2, 1]

  tab.click("Undo")
  expect uses_of(tab, "parkng") == [3, 2, 1]
  expect_the_permit_as(tab, "the parkng permit", "The parkng permit")
}

test "just its capitals can be corrected, and are the same after a reload, from a link and from a file" {
  set_time_limit(180s)
  tab = with_a_misspelled_permit()
  correct_line(tab, "the parkng permit", "the parking permit")
  correct_line(tab, "the parking permit", "the Zone B permit")
  correct_line(tab, "the Zone B permit", "the zone B permit")
  for opened in reopened_every_way(tab) {
    expect_the_permit_as(opened, "the zone B permit", "The zone B permit")
  }
}

test "tolls can be given to the driver once they're a cost from a trip" {
  set_time_limit(180s)
  tab = open_with(ready_form(), "/situations")
  begin_story(tab, "Over the bridge")
  name_line(tab, 1, "tolls", "A cost of having the car", "$23.50")
  tab.click("Save and try it")
  tab.click("Add a term for tolls")
  expect tab.count(css("dialog input")) == 7 and tab.count(css(".story")) == 0
  tab.click("Cancel")
  tab.click("Agreement")
  expect tab.texts(css(".unsettled li"))
    == ["Over the bridge. Tolls, $23.50: no term settles this."]

  open_story(tab, "Over the bridge")
  correct_line(tab, "tolls", "tolls", kind: "A cost from an owner's trip")
  expect tab.texts(css(".story, .is-gap h2")) == ["Ana had the car.", "Tolls"]
  add_term(tab, "tolls", "Whoever was driving pays for tolls.", of_sentences: 10)
  expect shares_on(tab) == ["Ana $23.50"]
}

test "tolls become a pass in one correction, which leaves our story as we typed it" {
  set_time_limit(180s)
  tab = open_with(ready_form(), "/situations")
  begin_story(tab, "Over the bridge")
  tab.type("Story, if you like", "We pay tolls every week.")
  name_line(tab, 1, "tolls", "A cost from an owner's trip", "$23.50")
  tab.click("Save and try it")
  add_term(tab, "tolls", "We split the cost of tolls by miles driven.", of_sentences: 10)
  before = saved_form(tab)

  correct_line(tab, "tolls", "the bridge pass", kind: "A cost of having the car")
  expect_standing(tab, situations: 16, terms: 22, is_ready: true)
  expect last_terms(tab) == ["22. We split the cost of the bridge pass by miles driven."]
  expect agreement_text(tab).ends_with("""
    Over the bridge
    We pay tolls every week.
    - The bridge pass, $23.50: Ana pays $3.83, Ben pays $10.73, Cleo pays $6.64 and Dev pays $2.30. (term 22)

    """)

  tab.click("Undo")
  expect saved_form(tab) == before
  expect tab.texts(css(".example p")).last() == "We pay tolls every week. Ana had the car."
}

test "washing keeps its term as a job after a trip, and can then go to whoever had the car" {
  set_time_limit(180s)
  tab = open_with(ready_form(), "/situations")
  begin_story(tab, "Mud to the roof")
  name_line(tab, 1, "washing the car", "A job")
  tab.click("Save and try it")
  add_term(tab, "washing the car", "We take turns washing the car.", of_sentences: 5)
  correct_line(tab, "washing the car", "washing the car", kind: "A job after a trip")
  expect_standing(tab, situations: 16, terms: 22, is_ready: true)
  expect last_terms(tab) == ["22. We take turns washing the car."]

  open_story(tab, "Mud to the roof")
  tab.click("Change the term for washing the car")
  expect tab.count(css("dialog input")) == 6
  expect tab.is_visible("The owner who had the car is responsible for washing the car.")
}

test "of a write-off, only the payout's name can be corrected, and not to a blank or a long one" {
  set_time_limit(180s)
  tab = open_with(ready_form(), "/situations")
  begin_story(tab, "The car is written off")
  pick_line(tab, 1, "Deductible", "$2,500")
  name_line(tab, 2, "the payout", "Money that we receive", "$11,350.01")
  tab.click("Save and try it")
  before = saved_form(tab)
  expect tab.texts(css(".finding:has([aria-label^=Correct]) h2")) == ["The payout"]

  tab.click("Correct this line: the payout")
  expect tab.is_visible("Its kind is “Money that we receive”, which can't be changed.")
  expect tab.count(css("dialog select")) == 0
  refused: List<(Text, Text)> = [
    (" ", "Give this line a name."),
    ("w".repeat(61), "Enter up to 60 characters. This has 61."),
  ]
  for (name, advice) in refused {
    tab.type("Name", name)
    tab.click("Save the correction")
    expect refusals_on(tab) == [advice] and tab.is_focused("Name")
    expect tab.value("Name") == name and saved_form(tab) == before
  }

  tab.type("Name", "the windfall")
  tab.click("Cancel")
  expect saved_form(tab) == before

  tab.click("Correct this line: the payout")
  expect tab.value("Name") == "the payout"
  tab.type("Name", "the insurer's payout")
  tab.click("Save the correction")
  expect tab.texts(css(".is-gap h2, .is-gap .bill")) == ["The insurer's payout", "$11,350.01"]
}

test "a line can lose its article, but an article doesn't free a name that's in use" {
  set_time_limit(120s)
  tab = open_with(with_two_bridges(), "/situations/ours-2")
  correct_line(tab, "the parking permit", "parking permit")
  correct_line(tab, "parking permit", "the deductible")
  expect refusals_on(tab) == ["The form already uses “the deductible” for a cost or duty."]
  expect saved_form(tab).custom_stories[1].lines[0].item.phrase() == "parking permit"
}

test "an apostrophe's shape doesn't free a name, for a new line or for a correction" {
  set_time_limit(120s)
  tab = open_with(ready_form(), "/situations")
  begin_story(tab, "Two passes")
  name_line(tab, 1, "Ana's pass", "A cost of having the car", "10")
  name_line(tab, 2, "an Ana’s pass", "A cost of having the car", "20")
  tab.click("Save and try it")
  expect refusals_on(tab) == ["You already use “Ana's pass” for a cost or duty."]
  tab.type("Name of line 2", "Ana’s other pass")
  tab.click("Save and try it")

  correct_line(tab, "Ana's pass", "Ana's other pass")
  expect refusals_on(tab) == ["You already use “Ana’s other pass” for a cost or duty."]
  tab.type("Name", "the Ana’s pass")
  tab.click("Save the correction")
  expect tab.texts(css(".finding h2")) == ["The Ana’s pass", "Ana’s other pass"]
}

test "a line that we named “the deductible” before that was refused can be corrected" {
  set_time_limit(180s)
  tab = open_tab("/")
  open_file(tab, deductible_file)
  begin_story(tab, "A chip in the glass")
  pick_line(tab, 1, "The deductible", "60")
  tab.click("Save and try it")
  correct_line(tab, "the deductible", "the glass deductible")
  expect shares_on(tab) == ["Ana $20.00", "Ben $15.00", "Cleo $15.00", "Dev $10.00"]
  expect_standing(tab, situations: 17, terms: 22, is_ready: true)
  expect tab.texts(css(".clauses li")).last()
    == "22. We split the cost of the glass deductible by ownership share."
}
