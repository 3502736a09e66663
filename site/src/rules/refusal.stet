// Why what was typed can't go on the form. A situation and a correction each have their own fields.
import unicode

pub data Refusal<Field> { field: Field, advice: Text }

// The words with no spaces round them, or a failure if there are too many.
pub fn within<Field: Copy + Owned>(most: Int, typed: Str, field: Field) -> Text {
  words = unicode.trim(typed)
  length = words.char_count()
  if length <= most { return words }
  fail Refusal { field, advice: "Enter up to {most} characters. This has {length.with_commas()}." }
}
