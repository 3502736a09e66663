// A story or a correction as it's being typed, and what stops it from going on the form.
import json { Json }
import unicode
import ./correction { Correction, kinds_like }
import ./custom {
  CustomStory, StoryNumber, can_be_picked, custom_items, is_the_forms, max_custom_stories,
  max_lines, max_story_length, max_title_length,
}
import ./form { Form }
import ./items { CustomItem, CustomKind, Item, Kind, form_items, max_item_name_length }
import ./money { Amount, amount_advice }
import ./names { line_key, looks_blank, name_key }
import ./stories { Line }
import ./typed { read_dollars }
import ./wording { sentence }

pub type Pick = nothing | listed(Item) | new

// `name` and `kind` are only for a new line.
pub data Row { pick: Pick = :nothing, name: Text = "", kind: CustomKind? = none, bill: Text = "" }

// `original` is the story that's being changed, and is none for a new one.
pub data Sketch {
  original: CustomStory? = none,
  title: Text = "",
  words: Text = "",
  rows: List<Row> = [Row {}],
  guest_pays: Bool? = none,
} where rows.size <= max_lines

pub Sketch is Json

pub fn sketch_of(story: CustomStory) -> Sketch {
  Sketch {
    original: story,
    title: story.title,
    words: story.words,
    rows: story.lines.map(line => Row {
      pick: :listed(line.item),
      bill: if line.item.kind() == :duty { "" } else { "{line.figure}" },
    }),
    guest_pays: story.guest_pays,
  }
}

pub fn Row.needs_a_bill(self) -> Bool {
  kind: Kind? = match @pick {
    :nothing => none
    :listed(item) => item.kind()
    :new => @kind?.kind
  }

  kind is :cost | :income
}

pub fn Sketch.has_a_guest(self) -> Bool {
  @rows.any(row => match row.pick {
    :nothing => false
    :listed(item) => item.is_a_guests_own_cost()
    :new => row.kind == :guest_cost
  })
}

// The lines that a row could be, which are those that no other row is. Its own stays on the list,
// even if the last story that had it has gone since it was picked.
pub fn Sketch.pickable_items(self, position: Int, form: Form) -> List<Item> {
  var items = custom_items(form.custom_stories) + form_items.filter(item => can_be_picked(item))
  items.retain(item => @rows[position].pick == :listed(item) or not @has_picked(item))
  if @rows[position].pick is :listed(item) and not items.has(item) { items.insert(0, item) }
  items
}

fn Sketch.has_picked(self, item: Item) -> Bool { @rows.any(row => row.pick == :listed(item)) }

pub fn Sketch.follow(edit self, correction: Correction) {
  @rows = @rows.map(row => if row.pick is :listed(item) {
    Row { ..row, pick: :listed(correction.of_item(item)) }
  } else {
    row
  })
}

// The fields of a row hold its position. The last two are a correction's.
pub type Field =
  | title
  | words
  | lines
  | pick(Int)
  | name(Int)
  | kind(Int)
  | bill(Int)
  | guest
  | new_name
  | new_kind

pub data Refusal { field: Field, advice: Text }

// Makes the story, or fails with the first thing that's wrong. A row with nothing picked is left
// out.
pub fn Sketch.finish(self, form: Form, has_decimal_comma: Bool = false) -> CustomStory {
  number = @original?.number else form.free_number() else fail Refusal {
    field: :title,
    advice: "You can have up to {max_custom_stories} situations of your own.",
  }

  title = within(max_title_length, @title, :title)
  if looks_blank(title) {
    fail Refusal { field: :title, advice: "Give the situation a title." }
  }

  words = within(max_story_length, @words, :words)

  var lines = List<Line>()
  for position, row in @rows {
    item = row.item(position) else continue

    // A line that's on the list can be used whatever its name. One that has left the list since it
    // was picked is new again.
    field: Field = if row.pick == :new { :name(position) } else { :pick(position) }
    (named, earlier) = (custom_items(form.custom_stories), lines.map(line => line.item))
    if row.pick == :new or (item is :custom(_) and not named.has(item)) {
      check_is_free(item, field, named + earlier)
    } else if earlier.has(item) {
      fail already_used(item, field)
    }

    lines.push(Line { item, figure: row.figure(position, has_decimal_comma) })
  }

  if lines.is_empty() {
    fail Refusal { field: :lines, advice: "Pick or name at least one line." }
  }

  if @has_a_guest() and @guest_pays is none {
    fail Refusal { field: :guest, advice: "Say whether the guest pays." }
  }

  CustomStory {
    number,
    title,
    words: if looks_blank(words) { "" } else { words },
    lines,
    guest_pays: if @has_a_guest() { @guest_pays } else { none },
  }
}

fn within(most: Int, typed: Str, field: Field) -> Text {
  words = unicode.trim(typed)
  length = words.char_count()
  if length <= most { return words }
  fail Refusal { field, advice: "Enter up to {most} characters. This has {length.with_commas()}." }
}

fn name_in(typed: Str, field: Field) -> Text {
  name = within(max_item_name_length, typed, field)
  if looks_blank(name) { fail Refusal { field, advice: "Give this line a name." } }
  name
}

fn Row.item(self, position: Int) -> Item? {
  match @pick {
    :nothing => none
    :listed(item) if can_be_picked(item) => item
    :listed(_) => fail Refusal { field: :pick(position), advice: "Pick another line." }
    :new => {
      name = name_in(@name, :name(position))
      kind = @kind else fail Refusal { field: :kind(position), advice: "Pick this line's kind." }
      Item.custom(CustomItem { name, kind })
    }
  }
}

fn Row.figure(self, position: Int, has_decimal_comma: Bool) -> Amount {
  if not @needs_a_bill() { return 0 }
  bill = read_dollars(@bill, has_decimal_comma: has_decimal_comma)
  if bill is some(dollars) and Amount.of(dollars) is some(amount) { return amount }
  fail Refusal { field: :bill(position), advice: "This line needs a bill. {amount_advice}" }
}

fn check_is_free(item: Item, field: Field, others: [Item]) {
  if is_the_forms(item.label()) {
    fail Refusal { field, advice: "The form already uses “{item.label()}” for a cost or duty." }
  }

  wanted = line_key(item.label())
  if others.first_where(other => line_key(other.label()) == wanted) is some(namesake) {
    fail already_used(namesake, field)
  }
}

fn already_used(item: Item, field: Field) -> Refusal {
  Refusal { field, advice: "You already use “{item.label()}” for a cost or duty." }
}

// Makes the correction, or fails with the first thing that's wrong.
pub fn correction_for(was: CustomItem, name: Str, kind: CustomKind, form: Form) -> Correction {
  require kinds_like(was.kind).has(kind)

  correction = Correction { was, now: CustomItem { name: name_in(name, :new_name), kind } }

  // A line can always keep the name that it has, in any capitals.
  if name_key(correction.now.name) != name_key(was.name) {
    others = custom_items(form.custom_stories).filter(other => other != :custom(was))
    check_is_free(:custom(correction.now), :new_name, others)
  }

  if form.terms.all.first_where(term => not correction.fits(term)) is some(term) {
    fail Refusal {
      field: :new_kind,
      advice: "Your term “{sentence(term, form.neighbors)}” only makes sense after a trip. Change that term or take it out, and then correct the kind.",
    }
  }

  correction
}
