// Which names the neighbors' own lines can have. There are two ways to compare those, and both have
// to stay:
// - A saved name goes by `name_key`, as a neighbor's does. Every form has to pass that, and an old
//   one may have "the tow" beside the form's "Tow", so it can't be made stricter.
// - A new name goes by `new_name_key`, which refuses more.
import ./custom { CustomStory, custom_items }
import ./items { Item, form_items, max_item_name_length }
import ./names { looks_blank, name_key }
import ./refusal { Refusal, within }

// Each of the form's costs and duties has one name in headings, and another in sentences.
const form_saved_keys: List<Text> =
  form_items.flat_map(item => [name_key(item.label()), name_key(item.phrase())])

// Whether each line that the neighbors named can be told from the others, and from the form's.
pub fn saved_names_differ(stories: [CustomStory]) -> Bool {
  claim result == every item in custom_items(stories) {
    not form_saved_keys.has(name_key(item.label())) and every other in custom_items(stories) {
      other == item or name_key(other.label()) != name_key(item.label())
    }
  }

  keyed = custom_items(stories).map(item => (item, name_key(item.label())))
  keyed.all(
    ((item, key)) => not form_saved_keys.has(key)
      and keyed.all(((other, other_key)) => other_key != key or other == item)
  )
}

pub fn is_same_saved_name(name: Str, other: Str) -> Bool { name_key(name) == name_key(other) }

const apostrophes: [Str] = ["’", "‘", "‛", "ʼ", "ʻ", "ʹ", "′", "`", "´", "＇"]

// A new name is also the same without a leading "the", "a" or "an", and whatever the shape of its
// apostrophes.
fn new_name_key(name: Str) -> Text {
  var plain = name_key(name)
  for apostrophe in apostrophes { plain = plain.replace(apostrophe, "'") }
  words = plain.words().list()
  first = words.find_where(word => word is not "the" | "a" | "an") else return words.last() else ""
  words[first..].join(" ")
}

const form_new_keys: List<Text> = form_saved_keys.map(key => new_name_key(key))

// Fails if the form or one of the other lines already has the name.
pub fn check_new_name<Field: Copy + Owned>(name: Str, field: Field, others: [Item]) {
  wanted = new_name_key(name)
  if form_new_keys.has(wanted) {
    fail Refusal { field, advice: "The form already uses “{name}” for a cost or duty." }
  }

  if others.first_where(other => new_name_key(other.label()) == wanted) is some(namesake) {
    fail Refusal { field, advice: already_used(namesake) }
  }
}

pub fn already_used(item: Item) -> Text { "You already use “{item.label()}” for a cost or duty." }

// The name as it's kept, or a failure if it's blank or too long.
pub fn name_in<Field: Copy + Owned>(typed: Str, field: Field) -> Text {
  name = within(max_item_name_length, typed, field)
  if looks_blank(name) { fail Refusal { field, advice: "Give this line a name." } }
  name
}
