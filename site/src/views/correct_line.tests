import test_tabs { BrowserTab, css, open_tab }
import ../helpers { begin_story, correct_line, open_story, open_with, pick_line, saved_form }
import ../rules/form { Form, adding, fullest_form, ready_form, with_sample_items, with_two_bridges }
import ../rules/items { permit, sample_items, tolls }

with test_tabs

fn with_the_driver_paying(line: Item = tolls) -> Form {
  var form = with_two_bridges(line)
  form.adopt(adding(line, :driver))
  form
}

const bridge_pass = Item.custom(CustomItem { name: "the bridge pass", kind: :trip_cost })

test "a line is corrected from any situation that has it, as one step to undo" {
  set_time_limit(120s)
  tab = open_with(with_the_driver_paying(), each("/situations/ours-1", "/situations/ours-2"))
  tab.click("Correct this line: tolls")
  expect tab.value("Name") == "tolls" and tab.value("Kind") == "trip_cost"
  tab.type("Name", " the bridge pass ")
  tab.press("enter")
  expect saved_form(tab) == with_the_driver_paying(bridge_pass)
    and tab.count(css("dialog, .toast")) == 0
  expect tab.is_focused(css("#finding-{bridge_pass.slug()}"))

  tab.click("Undo")
  expect saved_form(tab) == with_the_driver_paying() and tab.is_disabled("Undo")
  tab.click("Redo")
  expect saved_form(tab) == with_the_driver_paying(bridge_pass)
}

test "each line is offered just the kinds that it can have" {
  set_time_limit(120s)
  tab = open_with(with_sample_items(ready_form()), "/situations/ours-1")
  costs: List<Text> = ["A cost of having the car", "A cost from an owner's trip"]
  jobs: List<Text> = ["A job", "A job after a trip"]
  for i, kinds in [costs, costs, [], jobs, jobs, []] {
    tab.click("Correct this line: {sample_items[i].phrase()}")
    expect tab.texts(css("dialog option")) == kinds
    expect tab.has_text(css("dialog"), "can't be changed") == kinds.is_empty()
    tab.click("Save the correction")
  }

  expect saved_form(tab) == with_sample_items(ready_form()) and tab.is_disabled("Undo")
}

test "a kind that the term doesn't fit is refused with the name, until the term is changed" {
  set_time_limit(120s)
  tab = open_with(with_the_driver_paying(), "/situations/ours-1")
  correct_line(tab, "tolls", "the bridge pass", kind: "A cost of having the car")
  expect tab.texts(css("dialog [role=alert]")) == [
    "Your term “Whoever was driving pays for tolls.” only makes sense after a trip. Change that term or take it out, and then correct the kind.",
  ]
  expect tab.is_focused("Kind") and tab.value("Name") == "the bridge pass"
  tab.press("escape")
  expect saved_form(tab) == with_the_driver_paying() and tab.is_disabled("Undo")

  tab.click("Change the term for tolls")
  tab.click("Cleo pays for tolls.")
  tab.click("Use this term")
  correct_line(tab, "tolls", "the bridge pass", kind: "A cost of having the car")
  expect tab.texts(css("q")) == ["Cleo pays for the bridge pass."]
}

test "a correction goes by what another tab has done since it was begun" {
  set_time_limit(120s)
  tab = open_with(with_the_driver_paying(), "/situations/ours-1")
  other = open_tab("/situations/ours-2")
  tab.click("Correct this line: tolls")
  tab.type("Name", "the pass")
  correct_line(other, "the parking permit", "The Pass")
  tab.click("Save the correction")
  expect tab.texts(css("dialog [role=alert]")) == ["You already use “The Pass” for a cost or duty."]

  correct_line(other, "tolls", "bridge tolls")
  expect tab.count(css("dialog")) == 0 and tab.texts(css(".finding h2")) == ["Bridge tolls"]
}

fn our_options(tab: BrowserTab) -> List<Text> {
  tab.texts(css("optgroup[label='Yours so far'] option"))
}

test "a half-made situation follows the correction of a line that it picked, and Undo and Redo" {
  set_time_limit(120s)
  tab = open_with(with_the_driver_paying(), "/situations")
  begin_story(tab, "A third bridge")
  pick_line(tab, 1, "Tolls", "7")
  open_story(tab, "Our story 1")
  correct_line(tab, "tolls", "the bridge pas")
  correct_line(tab, "the bridge pas", "the bridge pass")
  tab.click("All situations")
  tab.click("Add a situation of your own")
  for (step, heading) in [
    ("Undo", "The bridge pas"), ("Undo", "Tolls"), ("Redo", "The bridge pas"),
  ] {
    tab.click(step)
    expect our_options(tab) == [heading, "The parking permit"]
  }

  tab.click("Redo")
  tab.reload()
  expect our_options(tab) == ["The bridge pass", "The parking permit"]
  tab.click("Save and try it")
  expect tab.texts(css("h1, .bill, q"))
    == ["A third bridge", "$7.00", "Whoever was driving pays for the bridge pass."]
}

test "unsaved changes to a situation with the line go with the correction, and return with Undo" {
  set_time_limit(120s)
  tab = open_with(with_the_driver_paying(), "/situations/change/1")
  tab.type("Title", "Under the bridge")
  open_story(tab, "Our story 1")
  tab.type("Tolls ($)", "7")
  correct_line(tab, "tolls", "the bridge pass")
  expect tab.texts(css(".finding h2, .bill")) == ["The bridge pass", "$23.50"]
  tab.click("Change this situation")
  expect tab.value("Title") == "Our story 1" and tab.value("Line 1") == bridge_pass.slug()
  tab.click("Undo")
  expect tab.value("Title") == "Under the bridge" and tab.value("Line 1") == tolls.slug()
}

test "the longest name and the longest refusal fit a phone and a desk" {
  set_time_limit(120s)
  var form = fullest_form("W")
  line = copy form.custom_stories[0].lines[1].item
  form.adopt(adding(line, :driver_first))
  tab = open_with(form, "/situations/ours-1")
  width = each(360, 1280)
  tab.resize(width, 640)
  correct_line(tab, line.phrase(), "M".repeat(60), kind: "A cost of having the car")
  (box, advice) = (tab.bounding_box(css("dialog")), tab.bounding_box(css("dialog [role=alert]")))
  expect box.x >= 0 and box.x + box.width <= F64(width)
  expect not tab.overflows_horizontally(css("html, dialog"))
  expect box.y <= advice.y and advice.y + advice.height <= min(640, box.y + box.height)

  tab.type("Kind", "A cost from an owner's trip")
  expect tab.count(css("dialog [role=alert]")) == 0
  tab.click("Save the correction")
  expect tab.texts(css(".finding h2"))[1] == "M".repeat(60)
}
