// Works out each bill from the agreement's words, as a neighbor with a pencil would, and compares
// that with the form's own answer. It shares no table and no arithmetic with the form.
import random
import ./agreement { Step }
import ./custom { can_be_picked, story_with }
import ./document { Document, draw_up }
import ./finding { examine }
import ./form { Form, form_with, with_sample_items }
import ./glossary { Meaning, Subject, every_term, meaning_of }
import ./guesses { drawn_form, drawn_situation, one_of }
import ./items { Basis, Circle, Item, form_items, payout, sample_items }
import ./neighbors { Neighbor }
import ./options { Option, options_for }
import ./questions { Question }
import ./reading { Case }
import ./stories { Line, Situation, Story, cast, form_stories }
import ./trial { run }
import ./wording { describe, listed, sentence }

// `clauses` are the only terms that the pencil may use.
data Sheet { clauses: List<Meaning>, people: List<Neighbor>, situation: Situation, line: Line }

fn Sheet.says(self, subject: Subject) -> Meaning {
  @clauses.first_where(clause => clause.subject == subject)
    else panic("{@line.item.name} depends on a term about {subject.name}, which isn't given")
}

fn Sheet.outcome_under(self, term: Meaning) -> Text {
  if @line.item.kind() == :duty { return @job_under(term) }
  bill = @bill()
  if bill == 0 { return "There's nothing to pay." }

  parts = rounded(bill, @weights_under(term, bill))
  var said = List<Text>()
  for i, cents in parts {
    if cents == 0 { continue }
    who: Text = @people.get(i)?.details.name
      else if said.is_empty() { "The guest" } else { "the guest" }
    said.push(
      "{who} {if [:sale, payout].has(@line.item) { "gets" } else { "pays" }} {written(cents)}"
    )
  }

  "{listed(said)}."
}

// The two parts of a bill that's over a limit get one denominator, so nothing is rounded twice.
fn Sheet.weights_under(self, term: Meaning, bill: Int) -> List<Int> {
  first = @payers_under(term)
  limit = min(bill, (term.limit else return first) * 100)
  rest = @owners(term.basis, term.circle)
  List.filled_by(
    first.size,
    i => limit * first[i] * rest.sum() + (bill - limit) * rest[i] * first.sum(),
  )
}

fn Sheet.job_under(self, term: Meaning) -> Text {
  seat: Int = match term.who {
    some(:had_the_car) => @situation.driver
    some(:named(named)) => named
    else => return "Whoever's turn it is does it."
  }

  doer = @people.first_where(person => person.seat == seat) else panic("they're on the form")
  if @has_moved(doer) and @says(:mover_jobs).who == :turns {
    return "Whoever's turn it is does it."
  }

  "{doer.details.name} does it."
}

fn Sheet.has_moved(self, person: Neighbor) -> Bool { @situation.mover == person.seat }

fn Sheet.bill(self) -> Int {
  if @line.item != :buyout { return @line.figure.units }
  leaver = @people.find_where(person => @has_moved(person)) else panic("someone is leaving")
  weights = @owners(@says(:price).basis, :everyone)
  if @says(:price).basis == :by_money { return weights[leaver] }
  rounded(@line.figure.units, weights)[leaver]
}

const guests_costs: [Item] = [:guest_fuel, :guest_ticket, :guest_mess, :guest_dent]

// One of the neighbors' own stories can have both an owner's trip and a guest's.
pub fn was_a_guest_driving(item: Item, situation: Situation) -> Bool {
  match situation.story {
    :custom(ours) => guests_costs.has(item)
      or (item is :custom(named) and named.kind == :guest_cost)
      or (ours.has(:guest_dent) and item is :premium_rise | :tow | :breakdown)
    story => story is :guest_weekend | :guest_wont_pay | :dent_after_move
  }
}

// Whether the term makes an exception that this situation falls under.
fn is_excepted(term: Meaning, situation: Situation) -> Bool {
  term.excepts_mistakes
    and situation.lines.any(line => line.item is :misfuel | :deductible | :guest_dent)
}

// A weight for each neighbor, and then one for a guest.
fn Sheet.payers_under(self, term: Meaning) -> List<Int> {
  guest_drove = was_a_guest_driving(@line.item, @situation)
  guest_refuses = match @situation.story {
    :custom(ours) => ours.guest_pays == false
    story => story == :guest_wont_pay
  }

  match term.who {
    some(:owners) => @owners(term.basis, term.circle)
    some(:named(seat)) => @only(seat)
    some(:had_the_car) => @only(@situation.driver)
    some(:driver) if not guest_drove => @only(@situation.driver)
    _ if guest_refuses => @payers_under(@says(:guest_debt))
    else => List.filled(@people.size, 0) + [1]
  }
}

fn Sheet.only(self, seat: Int) -> List<Int> {
  @people.map(person => if person.seat == seat { 1 } else { 0 }) + [0]
}

fn Sheet.owners(self, basis: Basis?, circle: Circle) -> List<Int> {
  measure = if basis == :by_share { @says(:ownership).basis } else { basis }
  var weights = List<Int>()
  for person in @people {
    takes_part = not @has_moved(person)
      or circle == :everyone
      or (circle == :usual and @says(:mover_costs).items.has(@line.item))

    weights.push(match measure {
      _ if not takes_part => 0
      some(:equally) => 1
      some(:by_miles) => person.details.monthly_miles else panic("the miles are given")
      some(:by_money) => person.details.paid_in?.units else panic("the money is given")
      else => panic("the sentence doesn't say how to split it")
    })
  }

  weights + [0]
}

// "A cent that won't divide goes to whoever's share lost the most by rounding, or on a tie to
// whoever is named first."
fn rounded(cents: Int, weights: [Int]) -> List<Int> {
  var parts = weights.map(weight => cents * weight / weights.sum())
  var lost = weights.map(weight => cents * weight % weights.sum())
  while parts.sum() < cents {
    next = lost.find(lost.max() else 0) else 0
    parts[next] += 1
    lost[next] = -1
  }

  parts
}

fn written(cents: Int) -> Text { "${(cents / 100).with_commas()}.{(cents % 100).zero_pad(2)}" }

// Other terms lean on the answers to these.
pub const background_questions: [Question] = [:shares, :guest_unpaid, :moving, :handover, :price]

pub fn every_background() -> List<List<Option>> {
  var found: List<List<Option>> = [[]]
  for question in background_questions {
    found = found.flat_map(so_far => options_for(question).map(option => so_far + [option]))
  }

  found
}

pub fn with_and_without_a_mover() -> List<Situation> {
  stories = form_stories + [
    :custom(story_with(sample_items, bill: 725.55)),
    :custom(
      story_with(sample_items[1..3] + [:guest_fuel, :fuel], bill: 725.55, guest_refuses: true)
    ),
    :custom(story_with([:tow, :guest_dent, :premium_rise], bill: 725.55, guest_refuses: true)),
  ]
  stories.map(story => cast(story, 2, 1))
    + stories.filter(story => not story.needs_mover()).map(story => cast(story, 3, none))
}

fn check_every_term(answers: [Option], situations: [Situation]) {
  background = with_sample_items(form_with(answers))
  people = background.neighbors
  clauses = background.terms.all.map(term => meaning_of(sentence(term, people), people))
  for term in every_term() {
    words = sentence(term, people)
    meaning = meaning_of(words, people)
    if meaning.subject != :items { continue }
    var form = copy background
    form.adopt(term)
    for situation in situations {
      for line in situation.lines {
        if not meaning.items.has(line.item) { continue }
        verdict = examine(Case { form, situation, line }).verdict
        if is_excepted(meaning, situation) {
          expect (words, line.item, verdict) == (words, line.item, :gap)
          continue
        }

        :settled(assignment) = verdict else panic("this should settle {line.item.name}: {words}")
        by_hand = Sheet { clauses, people: people.all, situation, line }.outcome_under(meaning)
        where_in = "{situation.story.name}, {line.item.name}: {words}"
        expect (where_in, describe(assignment, line.item.kind(), people)) == (where_in, by_hand)
      }
    }
  }
}

test "every term comes to what its words say, in every story, whatever the other answers" {
  check_every_term(each(every_background()), with_and_without_a_mover())
}

test "and it does so beside any other line that a story of ours can have" {
  set_time_limit(120s)
  items = form_items.filter(item => can_be_picked(item)) + sample_items
  (first, guest_refuses) = (each(items), each(false, true))
  stories = items
    .filter(other => other != first)
    .map(other => story_with([first, other], bill: 725.55, guest_refuses: guest_refuses))
  check_every_term(every_background()[0], stories.map(story => cast(:custom(story), 2, 1)))
}

// A clause such as "For a guest's fuel, term 5 applies and term 3 doesn't."
data Decision { item: Item, applies: Int, set_aside: Int }

// A printed agreement as it's read, by the numbers of its clauses.
data Paper { terms: Map<Int, Meaning> = Map(), decisions: Map<Int, Decision> = Map() }

fn read_paper(document: Document, form: Form) -> Paper {
  var paper = Paper {}
  for clause in document.sections.flat_map(section => section.clauses) {
    if clause.words.strip_prefix("For ") is some(rest) {
      (about, some(ruling)) = rest.cut_text(", term ") else panic("a choice names a term")
      [applies, set_aside] = numbers_in(ruling) else panic("a choice is between two terms")
      expect ruling == "{applies} applies and term {set_aside} doesn't."
      item = meaning_of(about, form.neighbors).items[0]
      paper.decisions[clause.number] = Decision { item, applies, set_aside }
    } else {
      paper.terms[clause.number] = meaning_of(clause.words, form.neighbors)
    }
  }

  paper
}

pub fn numbers_in(text: Str) -> List<Int> {
  plain = text.replace(",", "")
  plain.split(' ').list().filter_map(word => word.to_int())
}

// The step has to follow from the clauses that it cites, and cite all that apply to its line.
fn check_step(step: Step, paper: Paper, form: Form, situation: Situation, line: Line) {
  cited = numbers_in(step.citation)
  about_it = paper.terms.keys()
    .filter(number => paper.terms[number].subject == :items)
    .filter(number => paper.terms[number].items.has(line.item))

  var standing = about_it.filter(number => not is_excepted(paper.terms[number], situation))
  for number, decision in paper.decisions {
    expect cited.has(number) == (decision.item == line.item)
    if decision.item != line.item { continue }
    expect about_it.has(decision.applies) and about_it.has(decision.set_aside)
    expect cited.has(decision.applies)
    standing.retain(other => other != decision.set_aside)
  }

  expect not standing.is_empty()
  expect cited.filter(number => paper.terms.get(number)?.subject == :items) == standing

  clauses = cited.filter_map(number => paper.terms.get(number))
  sheet = Sheet { clauses, people: form.neighbors.all, situation, line }
  for number in standing {
    expect step.outcome == sheet.outcome_under(paper.terms[number])
  }

  bill: Text = if line.item.kind() == :duty { "" } else { ", {written(sheet.bill())}" }
  expect step.heading == "{line.item.capitalized_label()}{bill}"
}

// The neighbors keep some versions of their own, and pick any side of each contradiction.
fn drawn_agreement(edit rng: random.Rng) -> Form {
  var form = drawn_form(edit rng)
  for seat, name in ["Ana", "Ben", "Cleo", "Dev", "Eli", "Flo"] {
    form.change_neighbor(seat, details => details.name = name)
  }

  for story in form_stories { form.keep(drawn_situation(story, form, edit rng)) }
  for outcome in run(form).outcomes() {
    for line in outcome.situation.lines {
      finding = copy examine(Case { form, situation: outcome.situation, line })
      if finding.verdict != :contradiction { continue }
      winner = one_of(finding.standing(), edit rng)
      form.rule(line.item, winner.term, finding.losers_to(winner))
    }
  }

  form
}

test "every worked example follows from the words of the clauses that it cites" (seed: u32) {
  set_time_limit(120s)
  var rng = random.new(seed)
  form = drawn_agreement(edit rng)
  trial = run(form)
  document = draw_up(form, trial)
  paper = read_paper(document, form)
  settled = trial.outcomes().filter(outcome => outcome.is_settled())
  expect not settled.is_empty() and document.examples.size == settled.size
  for i, example in document.examples {
    situation = settled[i].situation
    expect example.story == situation.tell(form.neighbors)
    expect example.steps.size == situation.lines.size
    for position, step in example.steps {
      check_step(step, paper, form, situation, situation.lines[position])
    }
  }
}
