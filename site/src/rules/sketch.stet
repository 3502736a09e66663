// A story as it's being typed, and what stops it from going on the form.
import json { Json }
import ./correction { Correction }
import ./custom {
  CustomStory, StoryNumber, can_be_picked, custom_items, max_custom_stories, max_lines,
  max_story_length, max_title_length,
}
import ./form { Form }
import ./items { CustomItem, CustomKind, Item, Kind, form_items }
import ./line_names { already_used, check_new_name, name_in }
import ./money { Amount, amount_advice }
import ./names { looks_blank }
import ./refusal { Refusal, within }
import ./stories { Line }
import ./typed { read_dollars }

pub type Pick = nothing | listed(Item) | new

// `name` and `kind` are only for a new line.
pub data Row { pick: Pick = :nothing, name: Text = "", kind: CustomKind? = none, bill: Text = "" }

// `original` is the story that's being changed, and is none for a new one.
pub data Sketch {
  original: CustomStory? = none,
  title: Text = "",
  words: Text = "",
  rows: List<Row> = [Row {}],
  guest_pays: Bool? = none,
} where rows.size <= max_lines

pub Sketch is Json

pub fn sketch_of(story: CustomStory) -> Sketch {
  Sketch {
    original: story,
    title: story.title,
    words: story.words,
    rows: story.lines.map(line => Row {
      pick: :listed(line.item),
      bill: if line.item.kind() == :duty { "" } else { "{line.figure}" },
    }),
    guest_pays: story.guest_pays,
  }
}

pub fn Row.needs_a_bill(self) -> Bool {
  kind: Kind? = match @pick {
    :nothing => none
    :listed(item) => item.kind()
    :new => @kind?.kind
  }

  kind is :cost | :income
}

pub fn Sketch.has_a_guest(self) -> Bool {
  @rows.any(row => match row.pick {
    :nothing => false
    :listed(item) => item.is_a_guests_own_cost()
    :new => row.kind == :guest_cost
  })
}

// The lines that a row could be, which are those that no other row is. Its own stays on the list,
// even if the last story that had it has gone since it was picked.
pub fn Sketch.pickable_items(self, position: Int, form: Form) -> List<Item> {
  var items = custom_items(form.custom_stories) + form_items.filter(item => can_be_picked(item))
  items.retain(item => @rows[position].pick == :listed(item) or not @has_picked(item))
  if @rows[position].pick is :listed(item) and not items.has(item) { items.insert(0, item) }
  items
}

fn Sketch.has_picked(self, item: Item) -> Bool { @rows.any(row => row.pick == :listed(item)) }

pub fn Sketch.follow(edit self, correction: Correction) {
  @rows = @rows.map(row => if row.pick is :listed(item) {
    Row { ..row, pick: :listed(correction.of_item(item)) }
  } else {
    row
  })
}

// The fields of a row hold its position.
pub type Field = title | words | lines | pick(Int) | name(Int) | kind(Int) | bill(Int) | guest

// Makes the story, or fails with the first thing that's wrong. A row with nothing picked is left
// out.
pub fn Sketch.finish(self, form: Form, has_decimal_comma: Bool = false) -> CustomStory {
  number = @original?.number else form.free_number() else fail Refusal {
    field: Field.title,
    advice: "You can have up to {max_custom_stories} situations of your own.",
  }

  title = within(max_title_length, @title, Field.title)
  if looks_blank(title) {
    fail Refusal { field: Field.title, advice: "Give the situation a title." }
  }

  words = within(max_story_length, @words, Field.words)

  var lines = List<Line>()
  for position, row in @rows {
    item = row.item(position) else continue

    // A line that's on the list can be used whatever its name. One that has left the list since it
    // was picked is new again.
    field: Field = if row.pick == :new { :name(position) } else { :pick(position) }
    (named, earlier) = (custom_items(form.custom_stories), lines.map(line => line.item))
    if row.pick == :new or (item is :custom(_) and not named.has(item)) {
      check_new_name(item.label(), field, named + earlier)
    } else if earlier.has(item) {
      fail Refusal { field, advice: already_used(item) }
    }

    lines.push(Line { item, figure: row.figure(position, has_decimal_comma) })
  }

  if lines.is_empty() {
    fail Refusal { field: Field.lines, advice: "Pick or name at least one line." }
  }

  if @has_a_guest() and @guest_pays is none {
    fail Refusal { field: Field.guest, advice: "Say whether the guest pays." }
  }

  CustomStory {
    number,
    title,
    words: if looks_blank(words) { "" } else { words },
    lines,
    guest_pays: if @has_a_guest() { @guest_pays } else { none },
  }
}

fn Row.item(self, position: Int) -> Item? {
  match @pick {
    :nothing => none
    :listed(item) if can_be_picked(item) => item
    :listed(_) => fail Refusal { field: Field.pick(position), advice: "Pick another line." }
    :new => {
      name = name_in(@name, Field.name(position))
      kind = @kind
        else fail Refusal { field: Field.kind(position), advice: "Pick this line's kind." }
      Item.custom(CustomItem { name, kind })
    }
  }
}

fn Row.figure(self, position: Int, has_decimal_comma: Bool) -> Amount {
  if not @needs_a_bill() { return 0 }
  bill = read_dollars(@bill, has_decimal_comma: has_decimal_comma)
  if bill is some(dollars) and Amount.of(dollars) is some(amount) { return amount }
  fail Refusal { field: Field.bill(position), advice: "This line needs a bill. {amount_advice}" }
}
