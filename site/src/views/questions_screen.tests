import test_tabs { css, open_tab }
import ../helpers { open_with, saved_form }
import ../rules/example { example_form }
import ../rules/form { form_with }
import ../rules/options { options_for }
import ../rules/terms { Answer }

with test_tabs

test "nothing is selected in advance" {
  for topic in Topic.all {
    tab = open_tab("/questions?topic={topic.name}")
    expect tab.count(css("input[type=radio]")) > 0 and tab.count(css("input:checked")) == 0
  }
}

test "an answer can be given, changed and cleared" {
  tab = open_tab("/questions")
  tab.click(css("[data-choice=shares_equal]"))
  tab.click(css("[data-choice=shares_by_money]"))
  tab.click(css("[data-choice=paperwork_named][data-keeper='2']"))
  tab.reload()
  expect tab.texts(css(".option:has(:checked) .sentence")) == [
    "We own the car in proportion to the money that each of us put in.",
    "Neighbor 3 renews the insurance and registration on time.",
  ]
  expect tab.texts(css(".count")) == ["2/3", "0/3", "0/3", "0/3", "0/3", "0/6"]

  tab.click("Clear the answer to: How do you own the car?")
  expect tab.count(css("input:checked")) == 1
  tab.click("Undo")
  expect tab.is_checked(css("[data-choice=shares_by_money]"))
}

test "every answer saves the term whose sentence is beside it, and no other" {
  set_time_limit(120s)
  topic = each(Topic.all)
  tab = open_with(form_with([]), "/questions?topic={topic.name}")
  for question in topic.questions() {
    for option in options_for(question) {
      if option.names_someone() {
        expect tab.texts(css("#question-{question.name} .naming .sentence"))
          == [option.sentence.replace("NAME", "____")]
        tab.click(css("#question-{question.name} .person", text: "Cleo"))
      } else {
        tab.click(
          css("#question-{question.name} .option", text: "{option.label} {option.sentence}")
        )
      }

      saved = saved_form(tab).terms
      expect saved.answer_to(question)
        == Answer { option: option, keeper: if option.names_someone() { 2 } else { none } }
    }
  }

  expect saved_form(tab).terms.all.size == topic.questions().size
}

test "a link leads to one question" {
  tab = open_tab("/questions?topic=leaving&ask=price")
  expect tab.texts(css(".asked-for legend")) == ["What is a leaver's share worth?"]
  expect tab.is_focused(css(".asked-for"))
}

test "Next goes on to the next topic" {
  tab = open_tab("/questions")
  tab.click("Next: Fuel")
  expect tab.texts(css("h1")) == ["Fuel"]
}

test "removing the neighbor who was named leaves the question unanswered" {
  tab = open_tab("/questions")
  tab.click(css("[data-keeper='2']"))
  tab.click("Neighbors")
  tab.click("Remove Neighbor 3")
  expect tab.is_visible("The terms that named Neighbor 3 have been taken out too.")
  tab.click("Next: the questions")
  expect tab.count(css("input:checked")) == 0
}

test "no bar covers the control that has the keyboard's focus, going either way" {
  set_time_limit(120s)
  tab = open_with(example_form(), "/")
  (width, height) = each((900, 700), (1280, 800), (390, 740))
  tab.resize(width, height)
  tab.visit("/questions?topic=leaving&ask=moving&from=dent_after_move")
  top = tab.bounding_box(css(".shell > header"))
  for step in 0..21 {
    tab.press(if step < 11 { "tab" } else { "shift+tab" })
    (focused, bar) = (tab.bounding_box(css(":focus")), tab.bounding_box(css(".way-back")))
    expect top.y + top.height <= focused.y and focused.y + focused.height <= bar.y
  }
}
