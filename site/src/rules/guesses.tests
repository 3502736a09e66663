// Draws forms that are full of coincidences, and checks each verdict the slow way: by trying other
// miles and other bills, and looking only at the shares that come out.
import random
import ./options as options { options_for }
import ./custom { can_be_picked, custom_items, story_with }
import ./finding { Finding, examine }
import ./form { Form }
import ./items { Item, form_items, sample_items }
import ./money { Amount, max_amount }
import ./neighbors { Contribution, Miles }
import ./questions { Question }
import ./reading { Assignment, Case }
import ./stories { Line, Situation, Story, casts, form_stories }
import ./terms { Answer, Term, additions_for }

const contributions: [Contribution] = [4500, 4500, 4500, 4500.01, 3000, 0]
const guesses: [Miles] = [200, 200, 200, 201, 300, 0]
const bills: [Amount] = [0, 0.01, 385, 500, 500.01, 2875.33]

// These say what caused one another, when they're in one story.
const mishaps: [Item] = [:guest_dent, :deductible, :misfuel, :premium_rise, :tow, :breakdown]

// The neighbors have four stories of their own. Every question is answered, and every item has an
// added term too.
pub fn drawn_form(edit rng: random.Rng) -> Form {
  var form = Form.blank()
  for _ in 0..2 { form.add_neighbor() }
  for _ in 0..rng.below(5) {
    form.remove_neighbor(one_of(form.neighbors.all, edit rng).seat)
  }

  for neighbor in copy form.neighbors.all {
    (paid_in, miles) = (one_of(contributions, edit rng), one_of(guesses, edit rng))
    form.change_neighbor(neighbor.seat, details => details.paid_in = paid_in)
    form.change_neighbor(neighbor.seat, details => details.monthly_miles = miles)
  }

  for question in Question.all {
    option = one_of(options_for(question), edit rng)
    keeper = if option.names_someone() { some(form.neighbors.all[0].seat) } else { none }
    form.adopt(:answer(Answer { option: option, keeper }))
  }

  for number in 1..=4 {
    var items = form_items.filter(item => can_be_picked(item))
    rng.shuffle(edit items)
    items = if number == 4 { mishaps } else { items[..6] + sample_items }
    rng.shuffle(edit items)
    (count, bill) = (1 + rng.below(6), one_of(bills, edit rng))
    form.put_story(
      story_with(items[..count], bill: bill, number: number, guest_refuses: rng.below(2) == 0)
    )
  }

  for item in form_items + custom_items(form.custom_stories) {
    form.adopt(:addition(one_of(additions_for(item, form.neighbors), edit rng)))
  }

  form
}

fn all_stories(form: Form) -> List<Story> {
  form_stories + form.custom_stories.map(custom => Story.custom(custom))
}

// As "What if…" can, this may have someone move away in any story, and changes the bills.
pub fn drawn_situation(story: Story, form: Form, edit rng: random.Rng) -> Situation {
  var situation = one_of(casts(story, form.neighbors), edit rng)
  if rng.below(2) == 0 {
    situation = situation.with_mover(one_of(form.neighbors.all, edit rng).seat, form.neighbors)
  }

  for position in 0..situation.lines.size {
    situation = situation.with_figure(position, one_of(bills, edit rng))
  }

  situation
}

pub fn one_of<T: Copy + Owned>(options: [T], edit rng: random.Rng) -> T {
  options[rng.below(options.size)]
}

// Each neighbor in turn does nearly all of the driving.
fn with_other_miles(form: Form) -> List<Form> {
  form.neighbors.all.map(busiest => {
    var other = form
    for neighbor in form.neighbors.all {
      miles: Miles = if neighbor == busiest { 20_000 } else { 1 }
      other.change_neighbor(neighbor.seat, details => details.monthly_miles = miles)
    }

    other
  })
}

fn assigned(case: Case, term: Term) -> Assignment? {
  :assigns(assignment, _) = case.read(try term.party_for(case.line.item)) else return none
  assignment
}

// Whether the terms give different shares on any of these forms, for any of these bills.
fn ever_differ(case: Case, a: Term, b: Term, forms: [Form], figures: [Amount]) -> Bool {
  forms.any(form => figures.any(figure => {
    other = Case { form, situation: case.situation, line: Line { ..case.line, figure } }
    assigned(other, a) != assigned(other, b)
  }))
}

// The standing terms that can be worked out.
fn sides(finding: Finding) -> List<Term> {
  finding.standing().filter(offer => offer.reading is not :needs(_)).map(offer => offer.term)
}

test "it's a contradiction just when some miles or some bill would part two terms" (seed: u32) {
  var rng = random.new(seed)
  form = drawn_form(edit rng)
  forms = with_other_miles(form) + [form]
  for story in all_stories(form) {
    situation = drawn_situation(story, form, edit rng)
    for line in situation.lines {
      case = Case { form, situation, line }
      finding = examine(case)
      terms = sides(finding)
      figures: List<Amount> = [line.figure, 100, max_amount]
      can_part =
        terms.any(term => term != terms[0] and ever_differ(case, terms[0], term, forms, figures))
      expect (story, line.item, finding.verdict == :contradiction) == (story, line.item, can_part)
    }
  }
}

test "sides that look alike get a reason if they can part, and every reason is true" (seed: u32) {
  var rng = random.new(seed)
  form = drawn_form(edit rng)
  forms = with_other_miles(form) + [form]
  for story in all_stories(form) {
    situation = drawn_situation(story, form, edit rng)
    for line in situation.lines {
      case = Case { form, situation, line }
      finding = examine(case)
      terms = sides(finding)
      alike = terms
        .flat_map(a => terms.map(b => (a, b)))
        .filter(((a, b)) => a != b and assigned(case, a) == assigned(case, b))
      figures: List<Amount> = [line.figure, 100, max_amount]
      changes = finding.hidden_differences()
      expect changes.is_empty() != alike.any(((a, b)) => ever_differ(case, a, b, forms, figures))
      for change in changes {
        expect alike.any(((a, b)) => match change {
          :miles => ever_differ(case, a, b, forms, [line.figure])
          :bill => ever_differ(case, a, b, [form], figures)
          :both => ever_differ(case, a, b, forms, figures)
        })
      }
    }
  }
}

test "a contradiction is closed by choosing any of its sides" (seed: u32) {
  var rng = random.new(seed)
  form = drawn_form(edit rng)
  for story in all_stories(form) {
    situation = drawn_situation(story, form, edit rng)
    for line in situation.lines {
      finding = examine(Case { form, situation, line })
      if finding.verdict != :contradiction { continue }
      for winner in finding.standing() {
        var chosen = copy form
        chosen.rule(line.item, winner.term, finding.losers_to(winner))
        expect examine(Case { form: chosen, situation, line }).verdict == match winner.reading {
          :assigns(assignment, _) => :settled(assignment)
          :needs(_) => :gap
        }
      }
    }
  }
}

test "a driver whom the story doesn't mention makes no difference to it" (seed: u32) {
  var rng = random.new(seed)
  form = drawn_form(edit rng)
  for story in all_stories(form).filter(it => not it.mentions_driver()) {
    situation = drawn_situation(story, form, edit rng)
    stayer = one_of(form.neighbors.all.filter(it => it.seat != situation.mover), edit rng)
    recast = situation.with_driver(stayer.seat)
    for line in situation.lines {
      expect examine(Case { form, situation: recast, line })
        == examine(Case { form, situation, line })
    }
  }
}
