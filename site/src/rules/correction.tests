import random
import ./agreement { clauses }
import ./custom { custom_items, story_with }
import ./document { draw_up }
import ./form { Form, adding, ready_form }
import ./guesses { drawn_form }
import ./items { Party, permit, sample_items, tolls, washing }
import ./terms { Writing, additions_for }
import ./trial { run }

pub fn correcting(item: Item, name: Str, kind: CustomKind? = none) -> Correction {
  :custom(was) = item else panic("it's a line that we named")
  Correction { was, now: CustomItem { name, kind: kind else was.kind } }
}

// The tolls are in two of three stories, and their term is between two others.
fn with_tolls_given_to(party: Party, line: Item = tolls) -> Form {
  var form = ready_form()
  form.put_story(CustomStory { ..story_with([permit, line, :tow], bill: 23.50), title: "tolls" })
  form.put_story(story_with([washing], number: 3))
  form.put_story(CustomStory { ..story_with([line], bill: 310, number: 2), words: "More tolls." })
  form.adopt(:writing(Writing { topic: :fuel, words: "We avoid tolls." }))
  for term in [adding(washing, :turns), adding(line, party), adding(permit, :named(2))] {
    form.adopt(term)
  }

  form
}

test "a corrected form is the one that we'd have had if we'd named the line that way" {
  correction = each(
    correcting(tolls, "the bridge pass"),
    correcting(tolls, "Tolls"),
    correcting(tolls, "tolls"),
    correcting(tolls, "tolls", kind: :car_cost),
    correcting(tolls, "the bridge pass", kind: :car_cost),
  )
  var form = with_tolls_given_to(:named(1))
  form.correct(correction)
  expect form == with_tolls_given_to(:named(1), line: :custom(correction.now))
  expect clauses(form)[22..].map(clause => "{clause.number}. {clause.words}") == [
    "23. We take turns washing off the mud.",
    "24. Ben pays for {correction.now.name}.",
    "25. Cleo pays for the parking permit.",
  ]
}

test "a line can't be made into another, or take the name of one" {
  correction = each(
    correcting(tolls, "the parking permit", kind: :car_cost),
    correcting(tolls, "the parking permit"),
    correcting(tolls, "Washing off  the mud"),
    correcting(tolls, "tow"),
    correcting(tolls, "a lost key"),
  )
  var form = with_tolls_given_to(:named(1))
  form.correct(correction)
  expect form == with_tolls_given_to(:named(1))
}

test "a line that's in no story can't be corrected" {
  expect not ready_form().can_correct(correcting(tolls, "the bridge pass"))
}

test "a cost stays one from a trip while its term goes by who had the car" {
  for addition in additions_for(tolls, ready_form().neighbors) {
    form = with_tolls_given_to(addition.party)
    expect form.can_correct(correcting(tolls, "the bridge pass"))
    expect form.can_correct(correcting(tolls, "tolls", kind: :car_cost))
      == (addition.party is not :driver | :driver_first | :borrower)
  }
}

test "only an owner's costs and the jobs can change their kind" {
  changes = CustomKind.all.flat_map(
    was => kinds_like(was).filter(now => now != was).map(now => "{was.name} {now.name}")
  )
  expect changes == ["car_cost trip_cost", "trip_cost car_cost", "job trip_job", "trip_job job"]
}

test "a new name is all that changes on the paper, whatever is agreed" (seed: u32, position: u8) {
  set_time_limit(120s)
  var rng = random.new(seed)
  var form = drawn_form(edit rng)
  named = custom_items(form.custom_stories)
  if named.is_empty() { return }
  line = named[Int(position) % named.size]
  before = draw_up(form, run(form)).as_text()
  form.correct(correcting(line, "zebra wax"))
  expect before.contains(line.phrase())
  expect draw_up(form, run(form)).as_text()
    == before.replace(line.phrase(), "zebra wax").replace(line.capitalized_label(), "Zebra wax")
}
