import test_tabs { css, open_tab }
import ../helpers { open_with }
import ../rules/example { example_form }
import ../rules/form { as_their_own }
import ../rules/trial { finished, run }

with test_tabs

test "the agreement has no terms until some are picked, and then has just those" {
  tab = open_tab("/agreement")
  expect tab.texts(css(".clauses li")).is_empty()
  expect tab.is_visible("There are no terms yet. Each answer that you pick adds one.")

  tab.visit("/questions?topic=fuel")
  tab.type("A term in your own words", "Regular gas only.")
  tab.click("Add to the agreement")
  for choice in ["refill_turns", "fuel_driver", "fuel_equally"] {
    tab.click(css("[data-choice={choice}]"))
  }

  selected = tab.texts(css(".option:has(:checked) .sentence"))
  tab.click("Agreement")
  expect tab.texts(css(".clauses span")) == selected + ["Regular gas only."]
  expect tab.texts(css(".clauses b")).map(text => Text(text.trim())) == ["1.", "2.", "3."]
}

test "a draft lists what's open, and can't be signed" {
  tab = open_with(example_form(), "/agreement")
  expect tab.count(css(".stamp")) == 1 and tab.count(css(".signatures")) == 0
  expect tab.count(css(".unsettled li")) == 9 and tab.count(css(".example")) == 6
  expect tab.texts(css(".unsettled li"))[2]
    == "Diesel in the gas tank. Draining the tank, $640.10: our terms disagree."
}

test "a finished agreement can be signed, and its examples have the right figures" {
  tab = open_with(as_their_own(finished(example_form())), "/agreement")
  expect tab.is_visible("Ready to sign.") and tab.count(css(".stamp")) == 0
  expect tab.texts(css(".signatures b")) == ["Ana", "Ben", "Cleo", "Dev"]
  steps = tab.texts(css(".example li"))
  expect steps.size == 30
  expect steps[27]
    == "Buyout, $4,200.00: Ben pays $1,400.00, Cleo pays $1,400.00 and Dev pays $1,400.00. (terms 1, 24 and 25)"
  expect steps[29]
    == "Sale price, $7,200.00: Ana gets $2,400.00, Ben gets $1,800.00, Cleo gets $1,800.00 and Dev gets $1,200.00. (terms 1 and 26)"
}

test "an agreement with a nameless neighbor is still a draft" {
  var form = finished(example_form())
  form.change_neighbor(0, details => details.name = "")
  tab = open_with(form, "/agreement")
  expect tab.is_visible("each of you has a different name") and tab.count(css(".signatures")) == 0
}

test "the copy and the download have every clause that's on the screen" {
  tab = open_with(example_form(), "/agreement")
  tab.click("Copy")
  tab.click("Download")
  copied = tab.copied() else ""
  for words in tab.texts(css(".clauses span")) { expect copied.contains(words) }
  expect tab.downloads().map(file => file.text()) == [copied]
}

fn without_spaces(text: Str) -> Text { text.replace(" ", "").replace("\n", "") }

fn all_words_of(document: Document) -> Text {
  var parts: List<Text> = [document.stamp else "", title, document.opening] + document.owners
  for section in document.sections {
    parts.push(section.topic.title)
    parts += section.clauses.map(clause => "{clause.number}. {clause.words}")
  }

  if not document.unsettled.is_empty() { parts += ["Not yet agreed"] + document.unsettled }
  if not document.signers.is_empty() {
    parts += ["Signed"] + document.signers.map(name => "{name} Date")
  }

  parts += ["Worked examples", about_examples]
  for example in document.examples {
    parts += [example.title, example.story]
    parts += example.steps.map(step => "{step.heading}: {step.outcome} ({step.citation})")
  }

  parts.join(" ")
}

test "the paper has each part of the document once, in order, and not a word besides" {
  form = if each(true, false) { example_form() } else { as_their_own(finished(example_form())) }
  shown = open_with(form, "/agreement").texts(css(".paper"))
  expect shown.map(text => without_spaces(text))
    == [without_spaces(all_words_of(draw_up(form, run(form))))]
}
