import test_tabs { BrowserTab, css }
import ../helpers { begin_three_lines, lines_on, open_story, open_with, saved_form }
import ../rules/custom { story_with }
import ../rules/form { ready_form }

with test_tabs

fn notices_on(tab: BrowserTab) -> List<Text> {
  tab.texts(css(".toast")).map(text => Text(text.cut_last('.').0))
}

test "while a situation is being made, Undo and Redo say that they changed the form" {
  set_time_limit(120s)
  tab = open_with(ready_form(), "/questions?topic=fuel")
  tab.click(css("[data-choice=refill_turns]"))
  changed = saved_form(tab)
  begin_three_lines(tab)
  tab.double_click("Remove line 1")
  for (button, form) in [("Undo", ready_form()), ("Redo", changed)] {
    tab.click(button)
    expect saved_form(tab) == form and lines_on(tab) == ["the visitor pass 25", "the garage 90"]
    expect notices_on(tab) == ["{button} changed the form, and not what you're typing here"]
  }

  tab.click("OK")
  tab.click("Cancel")
  tab.click("Undo")
  expect saved_form(tab) == ready_form() and notices_on(tab).is_empty()
}

test "while one is being changed, they say whether they changed that very situation" {
  set_time_limit(120s)
  var form = ready_form()
  form.put_story(story_with([:tow]))
  tab = open_with(form, "/situations/change/1")
  tab.type("Bill for line 1", "7")
  tab.click("Save and try it")
  tab.click("Who pays when the car breaks down?")
  tab.click(css("[data-choice=breakdown_by_miles]"))
  open_story(tab, "Our story 1")
  tab.click("Change this situation")
  tab.type("Title", "A short tow")

  tab.click("Undo")
  expect tab.value("Title") == "A short tow"
  expect notices_on(tab) == ["Undo changed the form, and not what you're typing here"]
  tab.click("Undo")
  expect tab.value("Title") == "Our story 1" and tab.value("Bill for line 1") == "100.00"
  expect notices_on(tab)
    == ["Undo changed the form, including this situation. Redo brings back what was here"]
  tab.click("Redo")
  expect tab.value("Title") == "A short tow" and tab.value("Bill for line 1") == "7.00"
  expect notices_on(tab)
    == ["Redo changed the form, including this situation. Undo brings back what was here"]
}
