// What the fields for money and miles have in common.
import browser
import widgets/toasts
import ../rules/money { Usd }
import ../rules/typed { read_dollars }

// The label of the field that last refused an entry.
var refused_field = ""

pub fn dollars_in(entry: Str) -> Usd? {
  read_dollars(entry, has_decimal_comma: has_decimal_comma())
}

// Where the decimal mark is a comma, a phone's keypad may have no other.
fn has_decimal_comma() -> Bool {
  // Some browsers report a language that they then refuse, such as "en-US@posix".
  language = navigator.language
  numbers = NumberFormat(language) catch _ { return false }
  numbers.format(1.5).has(',')
}

// Refuses words that are too long. A field's maxlength would cut a paste short, and say nothing.
pub fn check_length(label: Str, words: Str, most: Int) -> Bool {
  fits = words.char_count() <= most
  if fits { withdraw_refusal(label) } else { refuse(label, "Enter up to {most} characters.") }
  fits
}

// This is a toast so that it's still seen if the field was left for another screen. Only the
// latest shows, since a pile of them would cover the fields.
pub action refuse(label: Text, advice: Text) {
  restart if running

  @refused_field = label
  _ = await toasts.show_with_button("{label}: {advice}", "OK", kind: :error)
}

pub fn withdraw_refusal(label: Str) {
  if label == @refused_field { refuse.stop() }
}
