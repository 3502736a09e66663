// Making and changing a situation of our own, and which names a new line can have.
import test_tabs { BrowserTab, css, open_tab }
import ../golden/old_files { deductible_file }
import ../helpers {
  begin_story, expect_standing, name_line, open_file, open_story, open_with, pick_line, refusals_on,
  saved_form, shares_on,
}
import ../rules/custom { story_with }
import ../rules/form { Form, adding, ready_form, with_sample_items }
import ../rules/items { permit, tolls, washing }

with test_tabs

fn with_the_bridge() -> Form {
  var form = ready_form()
  form.put_story(CustomStory { ..story_with([tolls], bill: 23.50), title: "Over the bridge" })
  form.adopt(adding(tolls, :driver))
  form
}

fn typed_on(tab: BrowserTab) -> List<Text> {
  labels = [
    "Title", "Story, if you like", "Line 1", "Name of line 1", "Kind of line 1", "Bill for line 1",
  ]
  labels.filter(label => tab.is_visible(label)).map(label => tab.value(label))
}

fn expect_refusal(tab: BrowserTab, advice: Text) {
  typed = typed_on(tab)
  tab.click("Save and try it")
  expect refusals_on(tab) == [advice]
  expect saved_form(tab) == with_the_bridge() and typed_on(tab) == typed and typed.size >= 3
}

test "what's refused gets its reason, changes nothing and loses nothing that was typed" {
  set_time_limit(120s)
  tab = open_with(with_the_bridge(), "/situations")
  begin_story(tab, "A long day")
  tab.type("Story, if you like", "It rains.")
  expect_refusal(tab, "Pick or name at least one line.")

  name_line(tab, 1, " TOLLS ", "A cost of having the car", "5")
  expect_refusal(tab, "You already use “tolls” for a cost or duty.")
  expect tab.is_focused("Name of line 1")
  for name in ["tow", "the insurance premium", "buyout"] {
    tab.type("Name of line 1", name)
    expect tab.count(css("form [role=alert]")) == 0
    expect_refusal(tab, "The form already uses “{name}” for a cost or duty.")
  }

  tab.type("Name of line 1", "wax")
  for bill in ["", "$10,000,000.01"] {
    tab.type("Bill for line 1", bill)
    expect_refusal(tab, "This line needs a bill. Enter dollars and cents from 0 to 10,000,000.")
  }

  tab.type("Bill for line 1", "$10,000,000")
  tab.type("Title", " ")
  expect_refusal(tab, "Give the situation a title.")
  tab.paste("Title", "w".repeat(90))
  expect_refusal(tab, "Enter up to 80 characters. This has {tab.value("Title").trim().size}.")

  tab.type("Title", "A long day")
  tab.click("Save and try it")
  expect tab.texts(css("h1, .story, .bill")) == ["A long day", "It rains.", "$10,000,000.00"]
}

test "no line can be picked twice, and there's no seventh" {
  set_time_limit(120s)
  tab = open_with(with_the_bridge(), "/situations/new")
  labels: List<Text> = ["Tolls", "Fuel", "Tow", "Ticket", "Sale price", "Refilling the tank"]
  for i, label in labels { pick_line(tab, i + 1, label) }
  expect tab.texts(css("option")).count(option => labels.has(option)) == 6
  expect not tab.is_visible("Add a line") and tab.is_visible("A situation can have up to 6 lines.")

  tab.type("Bill for line 2", "12")
  tab.click("Remove line 1")
  expect tab.is_visible("Add a line") and tab.value("Bill for line 1") == "12"
  expect tab.texts(css("option")).count(option => option == "Tolls") == 5
}

test "there's no 21st situation, though a tab was already open for one" {
  set_time_limit(120s)
  var form = with_the_bridge()
  for number in 2..=19 { form.put_story(story_with([tolls], number: number)) }
  tab = open_with(form, "/situations")
  other = open_tab("/situations/new")
  begin_story(tab, "The last")
  pick_line(tab, 1, "Tow", "1")
  tab.click("Save and try it")
  tab.click("All situations")
  expect tab.texts(css("h2")) == ["Settled 35 of 35"]
  expect not tab.is_visible("Add a situation of your own")
  expect other.texts(css("h1")) == ["You have 20 situations of your own"]
  expect other.count(css("form")) == 0
}

test "a half-made situation waits in this browser, and isn't on the form until it's saved" {
  set_time_limit(120s)
  tab = open_with(with_the_bridge(), "/situations")
  begin_story(tab, "Towed")
  name_line(tab, 1, "the pound's fee", "A cost from a guest's trip", "7.")
  expect_refusal(tab, "Say whether the guest pays.")
  tab.click("The guest won't pay")
  typed = typed_on(tab)

  tab.visit("/situations/change/1")
  tab.type("Title", "Under the bridge")
  tab.visit("/situations/new")
  expect typed_on(tab) == typed and tab.is_checked("The guest won't pay")
  tab.click("Cancel")
  tab.visit("/situations/new")
  expect typed_on(tab) == ["", "", "nothing"]
  tab.visit("/situations/change/1")
  expect tab.value("Title") == "Under the bridge" and saved_form(tab) == with_the_bridge()
}

test "changes aren't carried over to another situation that has taken the first one's number" {
  set_time_limit(120s)
  tab = open_with(with_the_bridge(), "/situations/change/1")
  tab.type("Title", "Under the bridge")
  other = open_tab("/situations/ours-1")
  other.click("Remove this situation")
  expect tab.is_visible("That situation isn't here any more")

  begin_story(other, "A tow")
  pick_line(other, 1, "Tow", "1")
  other.click("Save and try it")
  expect tab.value("Title") == "A tow"
}

test "changing a situation takes away the lines that only it had, says so, and is one step to undo" {
  set_time_limit(120s)
  var form = ready_form()
  form.put_story(story_with([tolls, permit, washing]))
  form.put_story(story_with([permit], number: 2))
  for item in [tolls, permit, washing] { form.adopt(adding(item, :named(0))) }
  tab = open_with(form, "/situations/ours-1")
  tab.click("Change this situation")
  expect not tab.is_visible("Name of line 1") and not tab.is_visible("Kind of line 1")
  for number in [3, 2] { tab.click("Remove line {number}") }
  pick_line(tab, 1, "Tow")
  tab.click("Save and try it")

  expect tab.has_text(
    css(".toast"),
    "“Tolls” and “washing off the mud” are in no situation now, so they're off the list, and their terms have been taken out too.",
  )
  expect tab.texts(css(".finding h2, .bill")) == ["Tow", "$100.00"]
  expect saved_form(tab).terms.all == ready_form().terms.all + [adding(permit, :named(0))]
  expect saved_form(tab).custom_stories.map(story => Int(story.number)) == [1, 2]
  tab.click("Undo")
  expect saved_form(tab) == form
}

test "on a phone, a refusal is brought into sight, however far up its field is" {
  set_time_limit(120s)
  tab = open_with(with_sample_items(ready_form()), "/situations/change/1")
  tab.resize(360, 640)
  for label in ["Title", "Bill for line 1", "Bill for line 3", "Bill for line 6"] {
    before = tab.value(label)
    tab.type(label, "")
    tab.click("Save and try it")
    (top, bottom) = (tab.bounding_box(css(".shell > header")), tab.bounding_box(css(".shell nav")))
    for box in [tab.bounding_box(label), tab.bounding_box(css("form [role=alert]"))] {
      expect (label, top.y + top.height <= box.y and box.y + box.height <= bottom.y)
        == (label, true)
    }

    tab.type(label, before)
  }
}

test "an article or a curly apostrophe doesn't make a name new" {
  set_time_limit(180s)
  tab = open_with(ready_form(), "/situations")
  begin_story(tab, "A long day")
  for name in ["the deductible", "A tow", "the lost key", "a guest’s fuel"] {
    name_line(tab, 1, name, "A cost of having the car", "5")
    tab.click("Save and try it")
    expect refusals_on(tab) == ["The form already uses “{name}” for a cost or duty."]
  }

  for i, name in ["the towing", "theft", "the parking permit"] {
    name_line(tab, i + 1, name, "A cost of having the car", "5")
  }

  tab.click("Save and try it")
  expect tab.texts(css(".finding h2")) == ["The towing", "Theft", "The parking permit"]
  begin_story(tab, "Another day")
  name_line(tab, 1, "parking permit", "A cost of having the car", "5")
  tab.click("Save and try it")
  expect refusals_on(tab) == ["You already use “the parking permit” for a cost or duty."]
}

test "a line that we named “the deductible” before that was refused still works" {
  set_time_limit(180s)
  tab = open_tab("/")
  open_file(tab, deductible_file)
  expect_standing(tab, situations: 16, terms: 22, is_ready: true)
  open_story(tab, "A cracked windshield")
  expect shares_on(tab) == ["Ana $166.67", "Ben $125.00", "Cleo $125.00", "Dev $83.33"]

  tab.click("Change this situation")
  tab.type("Bill for line 1", "600")
  tab.click("Save and try it")
  expect shares_on(tab) == ["Ana $200.00", "Ben $150.00", "Cleo $150.00", "Dev $100.00"]
}
