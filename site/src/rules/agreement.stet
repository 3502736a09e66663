// The agreement: numbered clauses, and worked examples that cite them.
import ./correction { Correction }
import ./finding { Finding }
import ./form { Form }
import ./money { dollars }
import ./options { questions_about }
import ./questions { Question, Topic }
import ./terms { Ruling, Term, Terms }
import ./trial { Outcome, Trial }
import ./wording { cited, describe, sentence }

part lemmas/numbers

// What the neighbors did to put a clause in the agreement.
pub type Source = term(Term) | ruling(Ruling)

pub data Clause { key number: Int, source: Source, words: Text }

// A term for a line that the neighbors named has no topic.
pub fn Source.topic(self) -> Topic? {
  item = match self {
    :term(:answer(answer)) => return answer.option.question.topic
    :term(:writing(writing)) => return writing.topic
    :term(:addition(addition)) => addition.item
    :ruling(ruling) => ruling.item
  }

  if item is :custom(_) { return none }

  // The later of two questions is the more particular, as guests are to fuel.
  (questions_about(item).last() else panic("each of the form's items leads to a question")).topic
}

// Within a topic, the answers come in the order that they're asked, and the rest as they were made.
// Terms with no topic come last, so that they change no other term's number.
fn Source.rank(self) -> (Int, Int, Int) {
  topic = if @topic() is some(known) { Int(known) } else { Topic.all.size }
  match self {
    :term(:answer(answer)) => (topic, 0, Int(answer.option.question))
    :term(:addition(_)) => (topic, 1, 0)
    :ruling(_) => (topic, 2, 0)
    :term(:writing(_)) => (topic, 3, 0)
  }
}

fn sources(terms: Terms) -> List<Source> {
  found =
    terms.all.map(term => Source.term(term)) + terms.rulings.map(ruling => Source.ruling(ruling))
  found.sorted_by(source => source.rank())
}

pub spec fn cites_its_terms(words: Str, ruling: Ruling, ordered: [Source]) -> Bool {
  any winner in 1..=ordered.size {
    any loser in 1..=ordered.size {
      ordered[winner - 1] == :term(ruling.winner)
        and ordered[loser - 1] == :term(ruling.loser)
        and words == "For {ruling.item.phrase()}, term {winner} applies and term {loser} doesn't."
    }
  }
}

pub spec fn Source.is_for_a_custom_item(self) -> Bool {
  self is :term(:addition(addition)) and addition.item is :custom(_)
}

pub fn clauses(form: Form) -> List<Clause> {
  // The agreement has no term that the neighbors didn't select or write.
  claim every clause in result {
    match clause.source {
      :term(term) => form.terms.all.has(term) and clause.words == sentence(term, form.neighbors)
      :ruling(ruling) => form.terms.rulings.has(ruling)
    }
  }

  // It leaves out none that they did.
  claim result.size == form.terms.all.size + form.terms.rulings.size
  claim every term in form.terms.all { result.any(clause => clause.source == :term(term)) }
  claim every ruling in form.terms.rulings {
    result.any(clause => clause.source == :ruling(ruling))
  }

  // A choice refers to its two terms by the numbers that they're printed under.
  claim every i, clause in result { clause.number == i + 1 }
  claim every clause in result {
    if clause.source is :ruling(ruling) {
      cites_its_terms(clause.words, ruling, result.map(other => other.source))
    }
  }

  // The terms for lines that the neighbors named come after all the others.
  claim every later in 0..result.size {
    every earlier in 0..later {
      result[later].source.is_for_a_custom_item()
        or not result[earlier].source.is_for_a_custom_item()
    }
  }

  ordered = sources(form.terms)
  List.filled_by(ordered.size, i => Clause {
    number: i + 1,
    source: ordered[i],
    words: match ordered[i] {
      :term(term) => sentence(term, form.neighbors)
      :ruling(ruling) => ruling_sentence(ruling, ordered)
    },
  })
}

// After a correction, each number has the term or the choice that it had before.
pub proof fn a_correction_changes_no_number(before: Form, after: Form, correction: Correction) {
  require after.is_corrected_from(before, correction)

  claim if clauses(before) returns was and clauses(after) returns now {
    now.size == was.size and every i, clause in was {
      now[i].number == clause.number and match clause.source {
        :term(term) => now[i].source is :term(corrected) and correction.turns_term(term, corrected)
        :ruling(_) => now[i].source == clause.source
      }
    }
  }

  spec ranks = unsorted(before.terms).map(source => source.rank())
  sources_go_by_origins(before.terms, ranks)
  sources_go_by_origins(after.terms, ranks)
}

fn ruling_sentence(ruling: Ruling, ordered: [Source]) -> Text {
  claim cites_its_terms(result, ruling, ordered)

  (winner, loser) = (number_of(ruling.winner, ordered), number_of(ruling.loser, ordered))
  "For {ruling.item.phrase()}, term {winner} applies and term {loser} doesn't."
}

fn number_of(term: Term, ordered: [Source]) -> Int {
  (ordered.find(:term(term)) else panic("a ruling's terms are in the agreement")) + 1
}

// Whether a clause has a part in a finding's verdict.
fn Clause.bears_on(self, finding: Finding) -> Bool {
  match @source {
    :ruling(ruling) => ruling.item == finding.line.item
    :term(term) => finding.standing().any(offer => offer.term == term)
      or (term.question() is some(question) and finding.questions.has(question))
  }
}

// A line of a worked example, such as "Fuel, $58.37", "Ben pays $58.37." and "term 4".
pub data Step { heading: Text, outcome: Text, citation: Text }

pub data Example { title: Text, story: Text, steps: List<Step> }

pub fn label_with_bill(finding: Finding) -> Text {
  label = finding.line.item.capitalized_label()
  if finding.bill is some(bill) { "{label}, {dollars(bill)}" } else { label }
}

pub spec fn Step.tells(self, finding: Finding, form: Form) -> Bool {
  finding.verdict is :settled(assignment)
    and @heading == label_with_bill(finding)
    and @outcome == describe(assignment, finding.line.item.kind(), form.neighbors)
}

// Whether the example has the situation's story, all of its costs and duties, and no others.
pub spec fn Example.tells(self, outcome: Outcome, form: Form) -> Bool {
  @story == outcome.situation.tell(form.neighbors)
    and outcome.findings.all(finding => @steps.any(step => step.tells(finding, form)))
    and @steps.all(step => outcome.findings.any(finding => step.tells(finding, form)))
}

fn step_for(finding: Finding, form: Form, all_clauses: [Clause]) -> Step? {
  claim if result is some(step) { step.tells(finding, form) } else { not finding.is_settled() }

  :settled(assignment) = finding.verdict else return none
  numbers = all_clauses.filter(clause => clause.bears_on(finding)).map(clause => clause.number)
  Step {
    heading: label_with_bill(finding),
    outcome: describe(assignment, finding.line.item.kind(), form.neighbors),
    citation: cited(numbers),
  }
}

// Only a situation that's wholly settled makes an example.
pub fn examples(form: Form, trial: Trial) -> List<Example> {
  spec settled = trial.outcomes().filter(outcome => outcome.is_settled())
  claim result.size == settled.size
  claim every i, example in result { example.tells(settled[i], form) }

  all_clauses = clauses(form)
  trial.outcomes().filter(outcome => outcome.is_settled()).map(outcome => Example {
    title: outcome.situation.title(),
    story: outcome.situation.tell(form.neighbors),
    steps: outcome.findings.filter_map(finding => step_for(finding, form, all_clauses)),
  })
}

// These need an answer even if no situation leans on them.
const essential_questions: [Question] = [:shares, :guests]

pub fn unanswered_essentials(form: Form) -> List<Question> {
  essential_questions.filter(question => form.terms.answer_to(question) is none)
}

pub fn can_be_signed(form: Form, trial: Trial) -> Bool {
  claim result
    == (trial.is_settled()
      and form.neighbors.can_be_told_apart()
      and form.terms.answer_to(:shares) is not none
      and form.terms.answer_to(:guests) is not none)

  trial.is_settled()
    and form.neighbors.can_be_told_apart()
    and unanswered_essentials(form).is_empty()
}
