// How names that people type are compared, whether they're a neighbor's or a cost's.
import unicode

// A name as it looks on paper, which doesn't show invisible marks or the size of a space.
fn as_seen(name: Str) -> Text {
  var seen = ""
  for char in name.chars {
    if not unicode.is_default_ignorable(char) {
      seen.push_char(if char.is_space() { ' ' } else { char })
    }
  }

  seen.words().list().join(" ")
}

pub fn looks_blank(name: Str) -> Bool { as_seen(name).is_empty() }

// Two names are the same if they have the same key.
pub fn name_key(name: Str) -> Text { unicode.name_key(as_seen(name)) }
