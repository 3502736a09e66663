// The agreement as a whole. The screen and the text file are both made from this, so they agree.
import unicode
import ./agreement {
  Clause, Example, can_be_signed, clauses, examples, label_with_bill, unanswered_essentials,
}
import ./form { Form }
import ./money { dollars }
import ./neighbors { Neighbor }
import ./questions { Topic }
import ./trial { Trial }
import ./wording { cited, followed_by, listed }

pub const title = "Shared Car Agreement"

// The section with no topic has the terms for the lines that the neighbors named.
pub data Section { topic: Topic?, clauses: List<Clause> }

pub fn Section.title(self) -> Str { @topic?.title else "Our own costs and duties" }

pub data Document {
  // This says why the document isn't for signing, if it isn't.
  stamp: Text?,
  opening: Text,
  owners: List<Text>,
  sections: List<Section>,
  // The numbers of the terms in the neighbors' own words, which no situation has tried.
  untried: List<Int>,
  unsettled: List<Text>,
  examples: List<Example>,
  // This is empty for as long as the agreement is a draft.
  signers: List<Text>,
}

pub fn draw_up(form: Form, trial: Trial) -> Document {
  // There's nowhere to sign until the neighbors have closed every gap and made every choice.
  claim result.signers.is_empty() or trial.is_settled()

  // Nor is there while the paper is silent on how they own the car, or on whether guests may drive.
  spec has_essentials =
    form.terms.answer_to(:shares) is not none and form.terms.answer_to(:guests) is not none
  claim result.signers.is_empty() or has_essentials

  // Once all that's done, and each has a name of their own, there's a line for every one of them.
  claim if trial.is_settled() and has_essentials and form.neighbors.can_be_told_apart() {
    result.signers == form.neighbors.all.map(neighbor => neighbor.name())
  } else {
    result.signers.is_empty() and result.stamp is not none
  }

  // The example's terms can't be passed off as the neighbors' own.
  claim result.stamp is not none or (trial.is_settled() and not form.is_example)

  // Every clause that's printed is one of the neighbors' own.
  claim every section in result.sections {
    every clause in section.clauses { clauses(form).has(clause) }
  }

  // And every one of theirs is printed.
  claim every clause in clauses(form) {
    result.sections.any(section => section.clauses.has(clause))
  }

  claim result.examples == examples(form, trial)

  // No written term passes for one that was tried, and no other term is said not to have been.
  claim every clause in clauses(form) {
    result.untried.has(clause.number) == (clause.source is :term(:writing(_)))
  }

  names = form.neighbors.all.map(neighbor => neighbor.name())
  car = unicode.trim(form.car)
  is_complete = can_be_signed(form, trial)
  all_clauses = clauses(form)
  kind = if form.is_example { "Example" } else { "Draft" }
  Document {
    stamp: if is_complete and not form.is_example { none } else { "{kind}, not for signing" },
    opening: "Between {listed(names)}, about {if car.is_empty() { "the car that we share" } else { "our car: {car}" }}.",
    owners: form.neighbors.all.filter_map(neighbor => figures_of(neighbor)),
    sections: by_topic(all_clauses),
    untried: all_clauses
      .filter(clause => clause.source is :term(:writing(_)))
      .map(clause => clause.number),
    unsettled: unsettled(form, trial),
    examples: examples(form, trial),
    signers: if is_complete { names } else { [] },
  }
}

fn by_topic(all_clauses: [Clause]) -> List<Section> {
  claim every clause in all_clauses { result.any(section => section.clauses.has(clause)) }
  claim every section in result { section.clauses.all(clause => all_clauses.has(clause)) }

  topics = Topic.all.map(topic => some(topic)) + [none]
  prove every topic: Topic? { topics.has(topic) }
  topics
    .map(topic => Section {
      topic,
      clauses: all_clauses.filter(clause => clause.source.topic() == topic),
    })
    .filter(section => not section.clauses.is_empty())
}

fn figures_of(neighbor: Neighbor) -> Text? {
  var facts = List<Text>()
  if neighbor.details.paid_in is some(amount) { facts.push("put in {dollars(amount)}") }
  if neighbor.details.monthly_miles is some(miles) {
    facts.push("expects to drive {miles.with_noun("mile", "miles")} a month")
  }

  if facts.is_empty() { none } else { "{neighbor.name()} {listed(facts)}." }
}

fn unsettled(form: Form, trial: Trial) -> List<Text> {
  var points =
    unanswered_essentials(form).map(question => "{question.prompt} We haven't answered this.")
  for outcome in trial.outcomes() {
    for finding in outcome.findings {
      if finding.is_settled() { continue }
      problem = if finding.verdict == :gap { "no term settles this" } else { "our terms disagree" }
      points.push(followed_by(outcome.situation.title(), "{label_with_bill(finding)}: {problem}."))
    }
  }

  points
}

pub fn Document.is_draft(self) -> Bool { @signers.is_empty() }

pub fn Document.about_examples(self) -> Text {
  what_they_show: Text = if @untried.is_empty() {
    "They show how the terms above work out"
  } else {
    "They leave out {cited(@untried)}, which we wrote ourselves, and show how the other terms above work out"
  }

  "These add no terms. {what_they_show}, with made-up bills and the miles that we expect to drive. In these examples, a cent that won't divide goes to whoever's share lost the most by rounding, or on a tie to whoever is named first."
}

pub fn Document.as_text(self) -> Text {
  var blocks: List<Text> = [
    if @stamp is some(stamp) { "{title} ({stamp.lower_ascii()})" } else { title },
    @opening,
  ]
  if not @owners.is_empty() { blocks.push(@owners.join("\n")) }
  for section in @sections {
    blocks.push(
      under(section.title(), section.clauses.map(clause => "{clause.number}. {clause.words}"))
    )
  }

  if not @unsettled.is_empty() { blocks.push(under("Not yet agreed", @unsettled)) }
  if not @is_draft() {
    blocks.push(
      under("Signed", @signers.map(name => "\n{name}: ____________________  Date: __________"))
    )
  }

  if not @examples.is_empty() { blocks.push(under("Worked examples", [@about_examples()])) }
  for example in @examples {
    steps = example.steps.map(step => "- {step.heading}: {step.outcome} ({step.citation})")
    story: List<Text> = if example.story.is_empty() { [] } else { [example.story] }
    blocks.push(([example.title] + story + steps).join("\n"))
  }

  blocks.join("\n\n") + "\n"
}

fn under(caption: Str, lines: [Text]) -> Text { "{caption.upper_ascii()}\n{lines.join("\n")}" }
