// How names that people type are compared and shown, whether they're a neighbor's or a cost's.
import unicode

// A name as it looks on paper, which doesn't show invisible marks or the size of a space.
fn as_seen(name: Str) -> Text {
  var seen = ""
  for char in name.chars {
    if not unicode.is_default_ignorable(char) {
      seen.push_char(if char.is_space() { ' ' } else { char })
    }
  }

  seen.words().list().join(" ")
}

pub fn looks_blank(name: Str) -> Bool { as_seen(name).is_empty() }

// Two names are the same if they have the same key.
pub fn name_key(name: Str) -> Text { unicode.name_key(as_seen(name)) }

// A name as it begins a heading or a sentence. The capital comes after any opening quote or symbol,
// and a name that starts with a number, such as "2nd key", has none.
pub fn capitalized(name: Str) -> Text {
  var shown = "", has_begun = false
  for char in name.chars {
    shown.push_char(if has_begun { char } else { unicode.title_char(char) })
    if unicode.is_letter(char) or is_number(char) { has_begun = true }
  }

  shown
}

fn is_number(char: Char) -> Bool {
  unicode.category(char) is :decimal_number | :letter_number | :other_number
}
