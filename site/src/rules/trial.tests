import random
import ./by_hand { was_a_guest_driving }
import ./correction { Correction, kinds_like }
import ./custom { CustomStory, StoryNumber, custom_items, story_with }
import ./example { example_form }
import ./form { adding, form_with, naming, ready_form }
import ./guesses { drawn_form }
import ./items { CustomItem, Item, Party, Seat, permit, permit_renewal }
import ./money { Amount }
import ./neighbors { Contribution, Details, Miles }
import ./options { Option, options_for }
import ./stories { Line, cast }
import ./terms { Addition, Answer, Term, additions_for }

fn open_points(trial: Trial) -> List<Text> {
  trial.outcomes().flat_map(
    outcome => outcome.findings
      .filter(finding => not finding.is_settled())
      .map(
        finding => "{outcome.situation.story.name} {finding.line.item.name} {finding.verdict.name}"
      )
  )
}

test "a blank form settles nothing" {
  trial = run(Form.blank())
  expect (trial.settled_count(), trial.gaps(), trial.contradictions()) == (0, 30, 0)
}

test "the example's neighbors have missed these things" {
  expect open_points(run(example_form())) == [
    "yearly_bills renewal gap",
    "breakdown tow gap",
    "wrong_fuel misfuel contradiction",
    "lost_key lost_key gap",
    "guest_weekend guest_fuel contradiction",
    "guest_wont_pay guest_dent contradiction",
    "dent_after_move guest_dent contradiction",
    "renewal_after_move renewal gap",
    "buyout retitle gap",
  ]
}

test "it's whoever does the paperwork who is made to move away" {
  for keeper in 0..4 {
    var form = form_with([])
    form.adopt(naming(:paperwork_named, keeper))
    expect run(form).of_story(:renewal_after_move).situation.mover == keeper
    form.adopt(answering(:handover_turns, 0))
    expect run(form).of_story(:renewal_after_move).situation.mover == keeper
  }
}

// The most open points that any driver gives a story, with this mover.
fn most_open(form: Form, shown: Situation, mover: Seat?) -> Int {
  drivers = form.neighbors.all.map(neighbor => neighbor.seat).filter(seat => seat != mover)
  drivers.map(driver => try_out(form, Situation { ..shown, driver, mover }).open_points()).max()
    else panic("someone stays")
}

test "a story is shown at its worst, with a move just if it has one or only a move leaves it open" (
  seed: u32,
) {
  var rng = random.new(seed)
  var form = drawn_form(edit rng)
  for term in copy form.terms.all {
    if rng.below(3) == 0 { form.withdraw(term) }
  }

  trial = run(form)
  for outcome in trial.stories + trial.customs {
    shown = outcome.situation
    has_own_move = shown.story.needs_mover()
    as_it_stands = if has_own_move { 0 } else { most_open(form, shown, none) }
    after_a_move = form.neighbors.all.map(it => most_open(form, shown, it.seat)).max() else 0
    expect (shown.story, shown.mover is not none, outcome.open_points())
      == if as_it_stands > 0 {
        (shown.story, false, as_it_stands)
      } else {
        (shown.story, has_own_move or after_a_move > 0, after_a_move)
      }

    if shown.story is :custom(_) and outcome.is_settled() {
      expect shown.driver == form.neighbors.all[0].seat
    }
  }
}

test "a kept situation is tried just as it was kept, with no other mover" {
  var form = finished(form_with([:breakdown_driver, :damage_driver]))
  form.adopt(:addition(Addition { item: :scratch, party: :split(:by_miles, :stayers) }))
  for seat in 0..3 {
    form.change_neighbor(seat, details => details.monthly_miles = 0)
  }

  for mover in [none, some(1), some(3)] { form.keep(cast(:scratch, 0, mover)) }
  expect run(form).of_story(:scratch).situation.mover == 3
  expect run(form).what_ifs.map(outcome => outcome.is_settled()) == [true, true, false]
}

test "a story of ours is open with the move that goes worst, and settled with the first neighbor" {
  var form = ready_form()
  form.put_story(story_with([permit, permit_renewal, :fuel]))
  expect open_points(run(form)) == ["custom custom gap", "custom custom gap"]

  keeper: Seat = each(1, 2, 3)
  form.remove_neighbor(0)
  form.add_neighbor()
  form.change_neighbor(0, details => details = Details { paid_in: 1, monthly_miles: 1 })
  form.adopt(adding(permit, :split(:by_share, :usual)))
  form.adopt(adding(permit_renewal, :named(keeper)))
  expect not run(form).is_settled() and run(form).customs[0].situation.mover == keeper

  form.adopt(answering(:handover_turns, 0))
  shown = copy run(form).customs[0].situation
  expect run(form).is_settled() and (shown.driver, shown.mover) == (1, none)
}

// Closes each open point as the page would invite someone to.
pub fn finished(take start: Form) -> Form {
  var form = start
  for _ in 0..100 {
    trial = run(form)
    if trial.is_settled() { return form }
    for outcome in trial.outcomes() {
      for finding in try_out(form, outcome.situation).findings { close(edit form, finding) }
    }
  }

  panic("the open points never end")
}

fn close(edit form: Form, finding: Finding) {
  (item, standing) = (finding.line.item, finding.standing())
  if finding.verdict == :contradiction {
    form.rule(item, standing[0].term, finding.losers_to(standing[0]))
  } else if standing.is_empty() and not finding.offers.is_empty() {
    // The term that was chosen leaves this out, so it's that answer which has to change.
    form.adopt(answering(:breakdown_driver, 0))
  } else if standing.is_empty() {
    form.adopt(:addition(additions_for(item, form.neighbors)[0]))
  }

  for offer in standing {
    if offer.reading is :needs(:answers(questions)) {
      form.adopt(answering(options_for(questions[0])[0], 0))
    }
  }
}

fn answering(option: Option, keeper: Seat) -> Term {
  :answer(Answer { option: option, keeper: if option.names_someone() { keeper } else { none } })
}

pub type Step =
  | choose(Option, Seat)
  | add_term(Item, Party)
  | join
  | leave(Seat)
  | put_in(Seat, Contribution?)
  | drive(Seat, Miles?)
  | keep(Story, Seat, Seat, Amount)
  | put_story(CustomStory)
  | settle_story(CustomStory, Party)
  | remove_story(StoryNumber)
  | correct(position: u8, CustomItem)

pub fn after(steps: [Step]) -> Form {
  var form = example_form()
  for step in steps {
    match step {
      :choose(option, keeper) => form.adopt(answering(option, keeper))
      :add_term(item, party) => if party.suits(item) {
        form.adopt(:addition(Addition { item, party }))
      }
      :join => form.add_neighbor()
      :leave(seat) => form.remove_neighbor(seat)
      :put_in(seat, amount) => form.change_neighbor(seat, details => details.paid_in = amount)
      :drive(seat, miles) => form.change_neighbor(seat, details => details.monthly_miles = miles)
      :keep(story, driver, mover, figure) => if driver != mover {
        usual = cast(story, driver, mover)
        form.keep(Situation { ..usual, lines: usual.lines.map(line => Line { ..line, figure }) })
      }
      :put_story(story) => form.put_story(story)
      :settle_story(story, party) => {
        form.put_story(story)
        for line in story.lines {
          if party.suits(line.item) { form.adopt(adding(line.item, party)) }
        }
      }
      :remove_story(number) => form.remove_story(number)
      :correct(position, typed) => {
        named = custom_items(form.custom_stories)
        if not named.is_empty() and named[Int(position) % named.size] is :custom(was) {
          kind = if kinds_like(was.kind).has(typed.kind) { typed.kind } else { was.kind }
          form.correct(Correction { was, now: CustomItem { ..typed, kind } })
        }
      }
    }
  }

  form
}

test "whatever is entered, every offer divides the whole bill, and nobody counts on a guest who won't pay" (
  steps: List<Step>,
) {
  form = after(steps)
  for outcome in run(form).outcomes() {
    for finding in outcome.findings {
      for offer in finding.offers {
        :assigns(:shares(split), _) = offer.reading else continue
        expect split.shares.size == form.neighbors.all.size + 1
        expect finding.bill == split.shares.sum()
        if not was_a_guest_driving(finding.line.item, outcome.situation)
            or outcome.situation.story == :guest_wont_pay
            or (outcome.situation.story is :custom(ours) and ours.guest_pays == false) {
          expect split.shares.last() == 0
        }
      }

      // No question is about a line that the neighbors named.
      expect not finding.questions.is_empty()
        or finding.line.item is :custom(_)
        or finding.offers.any(offer => offer.term is :addition(_))
    }
  }
}

test "whatever the answers, the open points can all be closed" (
  options: List<(Option, Seat)>,
  stories: List<CustomStory>,
) {
  set_time_limit(120s)
  var form = form_with([])
  for story in stories { form.put_story(story) }
  for (option, keeper) in options { form.adopt(answering(option, keeper)) }
  expect run(finished(form)).is_settled()
}

test "so can a tow after a mistake, once its added term has lost to the answer that leaves it out" {
  var form = form_with([:breakdown_by_miles])
  form.put_story(story_with([:misfuel, :tow, :breakdown]))
  expect run(finished(form)).is_settled()
}
