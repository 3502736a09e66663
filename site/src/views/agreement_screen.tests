import test_tabs { BrowserTab, css, open_tab, role }
import ../golden/old_files { silent_file }
import ../helpers { open_file, open_with, saved_form }
import ../rules/example { example_form }
import ../rules/form { as_their_own, ready_form }
import ../rules/options { Option }
import ../rules/terms { answer }
import ../rules/trial { finished, run }

with test_tabs

test "the agreement has no terms until some are picked, and then has just those" {
  tab = open_tab("/agreement")
  expect tab.texts(css(".clauses li")).is_empty()
  expect tab.is_visible("There are no terms yet. Each answer that you pick adds one.")

  tab.visit("/questions?topic=fuel")
  tab.type("A term in your own words", "Regular gas only.")
  tab.click("Add to the agreement")
  for option in ["refill_turns", "fuel_driver", "fuel_equally"] {
    tab.click(css("[data-choice={option}]"))
  }

  selected = tab.texts(css(".option:has(:checked) .sentence"))
  tab.click("Agreement")
  expect tab.texts(css(".clauses span")) == selected + ["Regular gas only."]
  expect tab.texts(css(".clauses b")).map(text => Text(text.trim())) == ["1.", "2.", "3."]
}

test "a draft lists what's open, and can't be signed" {
  tab = open_with(example_form(), "/agreement")
  expect tab.count(css(".stamp")) == 1 and tab.count(css(".signatures")) == 0
  expect tab.count(css(".unsettled li")) == 9 and tab.count(css(".example")) == 6
  expect tab.texts(css(".unsettled li"))[2]
    == "Diesel in the gas tank. Draining the tank, $640.10: our terms disagree."
}

test "a finished agreement can be signed, and its examples have the right figures" {
  tab = open_with(as_their_own(finished(example_form())), "/agreement")
  expect tab.is_visible("Ready to sign.") and tab.count(css(".stamp")) == 0
  expect tab.texts(css(".signatures b")) == ["Ana", "Ben", "Cleo", "Dev"]
  steps = tab.texts(css(".example li"))
  expect steps.size == 30
  expect steps[27]
    == "Buyout, $4,200.00: Ben pays $1,400.00, Cleo pays $1,400.00 and Dev pays $1,400.00. (terms 1, 24 and 25)"
  expect steps[29]
    == "Sale price, $7,200.00: Ana gets $2,400.00, Ben gets $1,800.00, Cleo gets $1,800.00 and Dev gets $1,200.00. (terms 1 and 26)"
}

test "an agreement with a nameless neighbor is still a draft" {
  var form = finished(example_form())
  form.change_neighbor(0, details => details.name = "")
  tab = open_with(form, "/agreement")
  expect tab.is_visible("each of you has a different name") and tab.count(css(".signatures")) == 0
}

// Checks that only these questions stop the signing, and that the paper and the screen say so.
fn expect_waiting_for(tab: BrowserTab, prompts: List<Text>) {
  expect tab.count(css(".signatures")) == 0 and tab.texts(css(".stamp")).size == 1
  expect not tab.has_text(css(".controls"), "Ready to sign")
  expect tab.texts(css(".unsettled li"))
    == prompts.map(prompt => "{prompt} We haven't answered this.")
  expect tab.texts(css(".controls a")) == prompts

  expect tab.count(css("nav .badge")) == 0
  tab.click("Situations")
  expect tab.texts(css("h1, h2")) == ["Every situation is settled", "Settled 15 of 15"]
  tab.back()
}

test "nobody signs without saying whether guests may drive" {
  tab = open_with(ready_form(), "/questions?topic=guests")
  tab.click("Clear the answer to: May guests drive?")
  tab.click("Agreement")
  expect_waiting_for(tab, ["May guests drive?"])

  tab.click(role(:link, "May guests drive?"))
  expect tab.texts(css(".asked-for legend")) == ["May guests drive?"]
  tab.click(css("[data-choice=guests_by_consent]"))
  tab.click("Agreement")
  expect tab.texts(css(".controls p")) == ["Ready to sign."] and tab.count(css(".signatures")) == 1
}

test "nobody signs without saying who owns the car, even in a file that was once ready to sign" {
  set_time_limit(120s)
  var form = ready_form()
  for option in [Option.standing_equally, :price_refund, :sale_by_money] {
    form.adopt(answer(option))
  }

  for option in [Option.shares_by_money, :guests_welcome] { form.withdraw(answer(option)) }

  tab = open_tab("/")
  open_file(tab, silent_file)
  expect saved_form(tab) == form
  tab.click("Agreement")
  expect_waiting_for(tab, ["How do you own the car?", "May guests drive?"])

  tab.click(role(:link, "How do you own the car?"))
  tab.click(css("[data-choice=shares_equal]"))
  tab.click("Agreement")
  expect_waiting_for(tab, ["May guests drive?"])
}

test "those two questions are listed and linked to while situations are open too" {
  tab = open_tab("/agreement")
  expect tab.texts(css(".controls a"))
    == ["settled what's open", "How do you own the car?", "May guests drive?"]
  expect tab.count(css(".unsettled li")) == 32
}

test "the copy and the download have every clause that's on the screen" {
  tab = open_with(example_form(), "/agreement")
  tab.click("Copy")
  tab.click("Download")
  copied = tab.copied() else ""
  for words in tab.texts(css(".clauses span")) { expect copied.contains(words) }
  expect tab.downloads().map(file => file.text()) == [copied]
}

const usual_note = "These add no terms. They show how the terms above work out, with made-up bills and the miles that we expect to drive. In these examples, a cent that won't divide goes to whoever's share lost the most by rounding, or on a tie to whoever is named first."

// The note on the examples, which has to be the same on the screen, on paper and in the text.
fn note_in(tab: BrowserTab) -> Text {
  note = tab.texts(css(".appendix + p"))[0]
  tab.click("Copy")
  tab.click("Download")
  for text in [tab.copied() else "", tab.downloads().last()?.text() else ""] {
    expect text.contains("WORKED EXAMPLES\n{note}\n")
  }

  tab.set_printing(true)
  expect tab.texts(css(".appendix + p")) == [note]
  tab.set_printing(false)
  note
}

fn expect_to_check(tab: BrowserTab, terms: Str) {
  expect note_in(tab) == usual_note.replace(
    "They show how the terms",
    "They leave out {terms}, which we wrote ourselves, and show how the other terms",
  )
  expect tab.texts(css(".controls p")) == [
    "Ready to sign. Check {terms} against the rest yourselves, since the form can't read what you wrote.",
  ]
  expect tab.count(css(".signatures b")) == 4 and tab.count(css(".stamp")) == 0
}

test "written terms don't stop the signing, but the page and the paper say that they weren't tried" {
  set_time_limit(120s)
  tab = open_with(ready_form(), "/questions")
  written = [("ownership", "Dev pays no insurance."), ("fuel", "Nobody smokes in the car.")]
  for (topic, words) in written {
    tab.visit("/questions?topic={topic}")
    tab.type("A term in your own words", words)
    tab.click("Add to the agreement")
  }

  tab.click("Agreement")
  terms = tab.texts(css(".clauses span"))
  expect (terms.size, terms[4], terms[8]) == (23, written[0].1, written[1].1)
  expect tab.texts(css(".example li"))[0].contains("Dev pays $247.86.")
  expect_to_check(tab, "terms 5 and 9")

  tab.visit("/questions?topic=ownership")
  tab.click("Take out: Dev pays no insurance.")
  tab.click("Agreement")
  expect_to_check(tab, "term 8")

  tab.visit("/questions?topic=fuel")
  tab.click("Take out: Nobody smokes in the car.")
  tab.click("Agreement")
  expect note_in(tab) == usual_note and tab.texts(css(".controls p")) == ["Ready to sign."]
  expect tab.count(css(".clauses li")) == 21
}

fn without_spaces(text: Str) -> Text { text.replace(" ", "").replace("\n", "") }

fn all_words_of(document: Document) -> Text {
  var parts: List<Text> = [document.stamp else "", title, document.opening] + document.owners
  for section in document.sections {
    parts.push(section.title())
    parts += section.clauses.map(clause => "{clause.number}. {clause.words}")
  }

  if not document.unsettled.is_empty() { parts += ["Not yet agreed"] + document.unsettled }
  if not document.signers.is_empty() {
    parts += ["Signed"] + document.signers.map(name => "{name} Date")
  }

  parts += ["Worked examples", document.about_examples()]
  for example in document.examples {
    parts += [example.title, example.story]
    parts += example.steps.map(step => "{step.heading}: {step.outcome} ({step.citation})")
  }

  parts.join(" ")
}

test "the paper has each part of the document once, in order, and not a word besides" {
  form = if each(true, false) { example_form() } else { as_their_own(finished(example_form())) }
  shown = open_with(form, "/agreement").texts(css(".paper"))
  expect shown.map(text => without_spaces(text))
    == [without_spaces(all_words_of(draw_up(form, run(form))))]
}
