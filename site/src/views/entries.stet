// What the fields for money and miles have in common.
import browser
import widgets/toasts
import ../rules/money { Usd }
import ../rules/typed { read_dollars }

pub fn dollars_in(entry: Str) -> Usd? {
  read_dollars(entry, has_decimal_comma: has_decimal_comma())
}

// Where the decimal mark is a comma, a phone's keypad may have no other.
fn has_decimal_comma() -> Bool {
  // Some browsers report a language that they then refuse, such as "en-US@posix".
  language = navigator.language
  numbers = NumberFormat(language) catch _ { return false }
  numbers.format(1.5).has(',')
}

// This is a toast so that it's still seen if the field was left for another screen.
pub fn refuse(label: Str, advice: Str) {
  toasts.show("{label}: {advice}", kind: :error, duration: 10s)
}
