import ./custom { story_with }
import ./form { adding, form_with, with_sample_items }
import ./items { Party, permit, sample_items, tolls, washing }

pub fn new_row(name: Str, kind: CustomKind? = :car_cost, bill: Str = "5") -> Row {
  Row { pick: :new, name, kind, bill }
}

pub fn listed_row(item: Item, bill: Str = "5") -> Row { Row { pick: :listed(item), bill } }

pub fn with_rows(take rows: List<Row>) -> Sketch { Sketch { title: "A day out", rows } }

// The form has a story with tolls, and a line of each other kind.
pub fn refusal_of(sketch: Sketch) -> Refusal<Field>? {
  _ = sketch.finish(with_sample_items(form_with([]))) catch refusal { return refusal }
  none
}

test "a story has what was typed, but for the spaces round it and the rows that were left empty" {
  sketch = Sketch {
    title: " Towed ",
    words: "From a bus lane.\n",
    rows: [Row {}, new_row(" eBay  fees ", bill: "$1,200.5"), listed_row(:refill, bill: "junk")],
    guest_pays: false,
  }

  expect sketch.finish(with_sample_items(form_with([]))) == CustomStory {
    number: 2,
    title: "Towed",
    words: "From a bus lane.",
    lines: [
      Line { item: :custom(CustomItem { name: "eBay  fees", kind: :car_cost }), figure: 1200.50 },
      Line { item: :refill, figure: 0 },
    ],
  }
}

test "a story that's saved with no change is as it was" (has_decimal_comma: Bool, bill: Amount) {
  story = story_with(sample_items, bill: bill, guest_refuses: true)
  expect sketch_of(story).finish(with_sample_items(form_with([])), has_decimal_comma) == story
}

test "a line that has left the list can still be used, unless another has taken its name" {
  gone = Item.custom(CustomItem { name: "wax", kind: :job })
  expect refusal_of(with_rows([listed_row(gone)])) is none
  expect with_rows([listed_row(gone)]).pickable_items(0, form_with([]))[0] == gone
  replaced = Item.custom(CustomItem { name: "tolls", kind: :job })
  expect refusal_of(with_rows([listed_row(replaced)]))?.field == :pick(0)
}

test "each limit is allowed, and whatever is missing or over one is refused at its field" {
  (car, good) = ("🚗", with_rows([new_row("wax")]))
  cases: List<(Sketch, Field?)> = [
    (Sketch { ..good, title: car.repeat(80), words: car.repeat(500) }, none),
    (with_rows([new_row(car.repeat(60), bill: "10,000,000"), new_row("wax", bill: "0")]), none),
    (Sketch { ..good, title: car.repeat(81) }, :title),
    (Sketch { ..good, title: " \u{200E}" }, :title),
    (Sketch { ..good, words: car.repeat(501) }, :words),
    (with_rows([Row {}]), :lines),
    (with_rows([Row {}, new_row(car.repeat(61))]), :name(1)),
    (with_rows([new_row("\u{200E} ")]), :name(0)),
    (with_rows([new_row("wax", kind: none)]), :kind(0)),
    (with_rows([new_row("wax", bill: "")]), :bill(0)),
    (with_rows([listed_row(:sale, bill: "$10,000,000.01")]), :bill(0)),
    (with_rows([listed_row(:tow), listed_row(:tow)]), :pick(1)),
    (with_rows([listed_row(:guest_fuel)]), :guest),
    (with_rows([new_row("wax", kind: :guest_cost)]), :guest),
  ]
  for (sketch, field) in cases {
    expect (sketch, refusal_of(sketch)?.field) == (sketch, field)
  }
}

test "with 20 stories, one can be changed but there's no room for another" {
  var form = form_with([])
  for number in 1..=20 { form.put_story(story_with([:tow], number: number)) }
  expect with_rows([new_row("wax")]).finish(form) fails Refusal { .. }
  expect sketch_of(form.custom_stories[4]).finish(form).number == 5
}

test "the list has our lines, and the form's but for three, less those in the other rows" {
  sketch = with_rows([listed_row(tolls), listed_row(:tow), Row {}])
  form = with_sample_items(form_with([]))
  left_out =
    (sample_items + form_items).filter(item => not sketch.pickable_items(1, form).has(item))
  expect left_out == [tolls, :old_wear, :buyout, :retitle]
  expect sketch.pickable_items(2, form).size == 25
}

test "whatever is typed is either refused, or goes on the form" (sketches: List<Sketch>) {
  var form = with_sample_items(form_with([]))
  for sketch in sketches {
    story = sketch.finish(form) catch _ { continue }
    form.put_story(story)
    expect form.custom_stories.has(story)
  }
}
