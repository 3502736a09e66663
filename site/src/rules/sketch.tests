import ../golden/old_files { overlaps_file }
import ./correction { correcting }
import ./custom { story_with }
import ./form { adding, form_with, with_sample_items }
import ./items { Party, permit, sample_items, tolls, washing }
import ./sharing { from_file }

fn new_row(name: Str, kind: CustomKind? = :car_cost, bill: Str = "5") -> Row {
  Row { pick: :new, name, kind, bill }
}

fn listed_row(item: Item, bill: Str = "5") -> Row { Row { pick: :listed(item), bill } }

fn with_rows(take rows: List<Row>) -> Sketch { Sketch { title: "A day out", rows } }

// The form has a story with tolls, and a line of each other kind.
fn refusal_of(sketch: Sketch) -> Refusal? {
  _ = sketch.finish(with_sample_items(form_with([]))) catch refusal { return refusal }
  none
}

test "a story has what was typed, but for the spaces round it and the rows that were left empty" {
  sketch = Sketch {
    title: " Towed ",
    words: "From a bus lane.\n",
    rows: [Row {}, new_row(" eBay  fees ", bill: "$1,200.5"), listed_row(:refill, bill: "junk")],
    guest_pays: false,
  }

  expect sketch.finish(with_sample_items(form_with([]))) == CustomStory {
    number: 2,
    title: "Towed",
    words: "From a bus lane.",
    lines: [
      Line { item: :custom(CustomItem { name: "eBay  fees", kind: :car_cost }), figure: 1200.50 },
      Line { item: :refill, figure: 0 },
    ],
  }
}

test "a story that's saved with no change is as it was" (has_decimal_comma: Bool, bill: Amount) {
  story = story_with(sample_items, bill: bill, guest_refuses: true)
  expect sketch_of(story).finish(with_sample_items(form_with([])), has_decimal_comma) == story
}

test "neither of the form's names for a cost or duty can be taken, however it's typed" {
  for item in form_items {
    for name in [item.label(), item.phrase()] {
      typed = "{name.upper_ascii().replace(" ", "\u{A0}")}\u{200E}"
      expect refusal_of(with_rows([new_row(typed)])) == Refusal {
        field: :name(0),
        advice: "The form already uses “{typed}” for a cost or duty.",
      }
    }
  }
}

test "nor can one of ours, whether it's on the form or in the same story" {
  taken = Refusal { field: :name(0), advice: "You already use “tolls” for a cost or duty." }
  for name in ["tolls", " TOLLS "] {
    expect refusal_of(with_rows([new_row(name, kind: :trip_cost)])) == taken
  }

  expect refusal_of(with_rows([new_row("café"), new_row("CAFE\u{301}", kind: :job)]))?.field
    == :name(1)
  expect refusal_of(with_rows([listed_row(tolls), new_row("toll")])) is none
}

test "a line that has left the list can still be used, unless another has taken its name" {
  gone = Item.custom(CustomItem { name: "wax", kind: :job })
  expect refusal_of(with_rows([listed_row(gone)])) is none
  expect with_rows([listed_row(gone)]).pickable_items(0, form_with([]))[0] == gone
  replaced = Item.custom(CustomItem { name: "tolls", kind: :job })
  expect refusal_of(with_rows([listed_row(replaced)]))?.field == :pick(0)
}

test "each limit is allowed, and whatever is missing or over one is refused at its field" {
  (car, good) = ("🚗", with_rows([new_row("wax")]))
  cases: List<(Sketch, Field?)> = [
    (Sketch { ..good, title: car.repeat(80), words: car.repeat(500) }, none),
    (with_rows([new_row(car.repeat(60), bill: "10,000,000"), new_row("wax", bill: "0")]), none),
    (Sketch { ..good, title: car.repeat(81) }, :title),
    (Sketch { ..good, title: " \u{200E}" }, :title),
    (Sketch { ..good, words: car.repeat(501) }, :words),
    (with_rows([Row {}]), :lines),
    (with_rows([Row {}, new_row(car.repeat(61))]), :name(1)),
    (with_rows([new_row("\u{200E} ")]), :name(0)),
    (with_rows([new_row("wax", kind: none)]), :kind(0)),
    (with_rows([new_row("wax", bill: "")]), :bill(0)),
    (with_rows([listed_row(:sale, bill: "$10,000,000.01")]), :bill(0)),
    (with_rows([listed_row(:tow), listed_row(:tow)]), :pick(1)),
    (with_rows([listed_row(:guest_fuel)]), :guest),
    (with_rows([new_row("wax", kind: :guest_cost)]), :guest),
  ]
  for (sketch, field) in cases {
    expect (sketch, refusal_of(sketch)?.field) == (sketch, field)
  }
}

test "with 20 stories, one can be changed but there's no room for another" {
  var form = form_with([])
  for number in 1..=20 { form.put_story(story_with([:tow], number: number)) }
  expect with_rows([new_row("wax")]).finish(form) fails Refusal { .. }
  expect sketch_of(form.custom_stories[4]).finish(form).number == 5
}

test "the list has our lines, and the form's but for three, less those in the other rows" {
  sketch = with_rows([listed_row(tolls), listed_row(:tow), Row {}])
  form = with_sample_items(form_with([]))
  left_out =
    (sample_items + form_items).filter(item => not sketch.pickable_items(1, form).has(item))
  expect left_out == [tolls, :old_wear, :buyout, :retitle]
  expect sketch.pickable_items(2, form).size == 25
}

test "whatever is typed is either refused, or goes on the form" (sketches: List<Sketch>) {
  var form = with_sample_items(form_with([]))
  for sketch in sketches {
    story = sketch.finish(form) catch _ { continue }
    form.put_story(story)
    expect form.custom_stories.has(story)
  }
}

fn as_named(item: Item) -> CustomItem {
  if item is :custom(custom) { custom } else { panic("it's a line that we named") }
}

fn refusal_to_correct(item: Item, name: Str, kind: CustomKind, form: Form) -> Refusal? {
  _ = correction_for(as_named(item), name, kind, form) catch refusal { return refusal }
  none
}

test "a line can be given its own name in other capitals, or any that a new line could have" {
  form = with_sample_items(form_with([]))
  for name in ["tolls", "TOLLS", "toll", "🚗".repeat(60)] {
    expected = correcting(tolls, name, kind: :car_cost)
    expect correction_for(expected.was, " {name}\u{A0}", :car_cost, form) == expected
  }

  cases: List<(Text, Text)> = [
    ("", "Give this line a name."),
    (" \u{200E}", "Give this line a name."),
    ("🚗".repeat(61), "Enter up to 60 characters. This has 61."),
    ("tow", "The form already uses “tow” for a cost or duty."),
    ("A lost key", "The form already uses “A lost key” for a cost or duty."),
    ("the parking permit", "You already use “the parking permit” for a cost or duty."),
    ("RENEWING  the permit", "You already use “renewing the permit” for a cost or duty."),
  ]
  for (name, advice) in cases {
    expect refusal_to_correct(tolls, name, :car_cost, form) == Refusal { field: :new_name, advice }
  }
}

test "a kind that the line's term doesn't fit is refused, in the words of that term" {
  var form = with_sample_items(form_with([]))
  form.adopt(adding(washing, :borrower))
  expect refusal_to_correct(tolls, "tolls", :car_cost, form) is none
  expect refusal_to_correct(washing, "washing it", :job, form) == Refusal {
    field: :new_kind,
    advice: "Your term “The owner who had the car is responsible for washing off the mud.” only makes sense after a trip. Change that term or take it out, and then correct the kind.",
  }
}

test "a correction is either refused with a reason, or made" (typed: Text, party: Party) {
  item = each(sample_items)
  var form = with_sample_items(form_with([]))
  if party.suits(item) { form.adopt(adding(item, party)) }
  was = as_named(item)
  for name in [typed, "Tolls", "Fuel", "wax"] {
    for kind in kinds_like(was.kind) {
      correction = correction_for(was, name, kind, form) catch _ { continue }
      expect form.can_correct(correction)
    }
  }
}

// Ways to write a name that a reader would take for the same one.
fn spellings_of(name: Str) -> List<Text> {
  words = name.lower_ascii().split(' ').list().map(word => Text(word))
  bare = (if words[0] is "the" | "a" | "an" { words[1..] } else { words[..] }).join(" ")
  ["", "the ", "a ", "an ", "The\u{A0}", "AN  \u{200E}", "the a "].flat_map(
    article => ["'", "’", "‘", "ʼ", "′", "`", "´", "＇"].map(
      mark => "{article}{bare.replace("'", mark)}"
    )
  )
}

test "no spelling of a name that's in use can be a new line's, or a correction of another" {
  set_time_limit(120s)
  form = with_sample_items(form_with([]))
  item = each(form_items + sample_items)
  other = if item == permit { tolls } else { permit }
  for name in Set.of(spellings_of(item.label()) + spellings_of(item.phrase())) {
    expect (name, refusal_of(with_rows([new_row(name)]))?.field) == (name, :name(0))
    expect (name, refusal_to_correct(other, name, :car_cost, form)?.field) == (name, :new_name)

    // A line of ours can be corrected to any spelling of its own name.
    if item is :custom(custom) {
      expect refusal_to_correct(item, name, custom.kind, form) is none
    }
  }
}

test "nor can two new lines in one story be spellings of one name" {
  for name in spellings_of("Ben's wax") {
    expect (name, refusal_of(with_rows([new_row("the Ben’s wax"), new_row(name)]))?.field)
      == (name, :name(1))
  }
}

test "only a whole word at the start is an article" {
  for name in ["theft", "the towing", "atow", "then tow", "tow a", "the", "a", "guests fuel"] {
    expect (name, refusal_of(with_rows([new_row("an"), new_row(name)]))) == (name, none)
  }
}

test "names that we already have can be picked together and corrected, however alike they are" {
  form = from_file(overlaps_file) else panic("it should open")
  story = form.custom_stories[1]
  expect sketch_of(story).finish(form) == story
  expect with_rows(sketch_of(story).rows.reversed()).finish(form).lines == story.lines.reversed()
  for item in custom_items(form.custom_stories) {
    for name in [Text(item.label()), item.capitalized_label(), "wax"] {
      expect form.can_correct(correction_for(as_named(item), name, :trip_cost, form))
    }
  }

  // They can't be given another name that's in use, or be brought back once they've gone.
  expect refusal_to_correct(story.lines[0].item, "a permit", :car_cost, form)?.field == :new_name
  expect refusal_of(with_rows([listed_row(story.lines[2].item)]))?.field == :pick(0)
}
