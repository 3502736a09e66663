import random
import ./agreement { clauses }
import ./custom { story_with }
import ./document { draw_up }
import ./form { adding, form_with, ready_form, with_sample_items }
import ./guesses { drawn_form }
import ./items { Party, permit, sample_items, tolls, washing }
import ./terms { Writing, additions_for }
import ./trial { run }

pub fn correcting(item: Item, name: Str, kind: CustomKind? = none) -> Correction {
  was = as_named(item)
  Correction { was, now: CustomItem { name, kind: kind else was.kind } }
}

// The tolls are in two of three stories, and their term is between two others.
fn with_tolls_given_to(party: Party, line: Item = tolls) -> Form {
  var form = ready_form()
  form.put_story(CustomStory { ..story_with([permit, line, :tow], bill: 23.50), title: "tolls" })
  form.put_story(story_with([washing], number: 3))
  form.put_story(CustomStory { ..story_with([line], bill: 310, number: 2), words: "More tolls." })
  form.adopt(:writing(Writing { topic: :fuel, words: "We avoid tolls." }))
  for term in [adding(washing, :turns), adding(line, party), adding(permit, :named(2))] {
    form.adopt(term)
  }

  form
}

test "a corrected form is the one that we'd have had if we'd named the line that way" {
  correction = each(
    correcting(tolls, "the bridge pass"),
    correcting(tolls, "Tolls"),
    correcting(tolls, "tolls"),
    correcting(tolls, "tolls", kind: :car_cost),
    correcting(tolls, "the bridge pass", kind: :car_cost),
  )
  var form = with_tolls_given_to(:named(1))
  form.correct(correction)
  expect form == with_tolls_given_to(:named(1), line: :custom(correction.now))
  expect clauses(form)[22..].map(clause => "{clause.number}. {clause.words}") == [
    "23. We take turns washing off the mud.",
    "24. Ben pays for {correction.now.name}.",
    "25. Cleo pays for the parking permit.",
  ]
}

test "a line can't be made into another, or take the name of one" {
  correction = each(
    correcting(tolls, "the parking permit", kind: :car_cost),
    correcting(tolls, "the parking permit"),
    correcting(tolls, "Washing off  the mud"),
    correcting(tolls, "tow"),
    correcting(tolls, "a lost key"),
  )
  var form = with_tolls_given_to(:named(1))
  form.correct(correction)
  expect form == with_tolls_given_to(:named(1))
}

test "a line that's in no story can't be corrected" {
  expect not ready_form().can_correct(correcting(tolls, "the bridge pass"))
}

test "a cost stays one from a trip while its term goes by who had the car" {
  for addition in additions_for(tolls, ready_form().neighbors) {
    form = with_tolls_given_to(addition.party)
    expect form.can_correct(correcting(tolls, "the bridge pass"))
    expect form.can_correct(correcting(tolls, "tolls", kind: :car_cost))
      == (addition.party is not :driver | :driver_first | :borrower)
  }
}

test "only an owner's costs and the jobs can change their kind" {
  changes = CustomKind.all.flat_map(
    was => kinds_like(was).filter(now => now != was).map(now => "{was.name} {now.name}")
  )
  expect changes == ["car_cost trip_cost", "trip_cost car_cost", "job trip_job", "trip_job job"]
}

test "a new name is all that changes on the paper, whatever is agreed" (seed: u32, position: u8) {
  set_time_limit(120s)
  var rng = random.new(seed)
  var form = drawn_form(edit rng)
  named = custom_items(form.custom_stories)
  if named.is_empty() { return }
  line = named[Int(position) % named.size]
  before = draw_up(form, run(form)).as_text()
  form.correct(correcting(line, "zebra wax"))
  expect before.contains(line.phrase())
  expect draw_up(form, run(form)).as_text()
    == before.replace(line.phrase(), "zebra wax").replace(line.capitalized_label(), "Zebra wax")
}

pub fn as_named(item: Item) -> CustomItem {
  if item is :custom(custom) { custom } else { panic("it's a line that we named") }
}

pub fn refusal_to_correct(
  item: Item,
  name: Str,
  kind: CustomKind,
  form: Form,
) -> Refusal<CorrectionField>? {
  _ = correction_for(as_named(item), name, kind, form) catch refusal { return refusal }
  none
}

test "a line can be given its own name in other capitals, or any that a new line could have" {
  form = with_sample_items(form_with([]))
  for name in ["tolls", "TOLLS", "toll", "🚗".repeat(60)] {
    expected = correcting(tolls, name, kind: :car_cost)
    expect correction_for(expected.was, " {name}\u{A0}", :car_cost, form) == expected
  }

  cases: List<(Text, Text)> = [
    ("", "Give this line a name."),
    (" \u{200E}", "Give this line a name."),
    ("🚗".repeat(61), "Enter up to 60 characters. This has 61."),
    ("tow", "The form already uses “tow” for a cost or duty."),
    ("A lost key", "The form already uses “A lost key” for a cost or duty."),
    ("the parking permit", "You already use “the parking permit” for a cost or duty."),
    ("RENEWING  the permit", "You already use “renewing the permit” for a cost or duty."),
  ]
  for (name, advice) in cases {
    expect refusal_to_correct(tolls, name, :car_cost, form) == Refusal { field: :name, advice }
  }
}

test "a kind that the line's term doesn't fit is refused, in the words of that term" {
  var form = with_sample_items(form_with([]))
  form.adopt(adding(washing, :borrower))
  expect refusal_to_correct(tolls, "tolls", :car_cost, form) is none
  expect refusal_to_correct(washing, "washing it", :job, form) == Refusal {
    field: :kind,
    advice: "Your term “The owner who had the car is responsible for washing off the mud.” only makes sense after a trip. Change that term or take it out, and then correct the kind.",
  }
}

test "a correction is either refused with a reason, or made" (typed: Text, party: Party) {
  item = each(sample_items)
  var form = with_sample_items(form_with([]))
  if party.suits(item) { form.adopt(adding(item, party)) }
  was = as_named(item)
  for name in [typed, "Tolls", "Fuel", "wax"] {
    for kind in kinds_like(was.kind) {
      correction = correction_for(was, name, kind, form) catch _ { continue }
      expect form.can_correct(correction)
    }
  }
}
