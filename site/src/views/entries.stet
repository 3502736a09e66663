// The field for money or miles, and how any field refuses an entry.
import browser
import unicode
import widgets/toasts
import ../rules/money { Amount, Usd, amount_advice }
import ../rules/neighbors { Contribution, Miles, contribution_advice, miles_advice }
import ../rules/typed { read_dollars, read_whole }

// The label of the field that last refused an entry.
var refused_field = ""

pub table Figure | advice: Str {
  contribution   | contribution_advice
  miles          | miles_advice
  bill           | amount_advice
}

fn Figure.accepts(self, text: Str) -> Bool {
  is_cleared = unicode.trim(text).is_empty()
  match self {
    :contribution => is_cleared or contribution_in(text) is not none
    :miles => is_cleared or miles_in(text) is not none
    :bill => bill_in(text) is not none
  }
}

// What's being typed in a field, and what the field had before the first key.
data Entry { text: Text, before: Text }

// Each key is passed on, since a field isn't told that it's been left by Back or a reload. While
// the text isn't one that's accepted, what's passed on is the text from before the entry.
pub view FigureField(label: Str, figure: Figure, shown: Str, on.change: Text) {
  var entry: Entry? = none

  fn follow(text: Text) {
    before = Text(@entry?.before else shown)
    @entry = Entry { text, before }
    withdraw_refusal(label)
    on.change(if figure.accepts(text) { text } else { before })
  }

  fn finish() {
    if @entry is some(entry) and not figure.accepts(entry.text) { refuse(label, figure.advice) }
    @entry = none
  }

  <input
    aria-label={label}
    inputmode={if figure == :miles { "numeric" } else { "decimal" }}
    value={Text(@entry?.text else shown)}
    on.input={follow(value)}
    on.keydown.enter={finish()}
    on.blur={finish()}
  />
}

pub fn contribution_in(entry: Str) -> Contribution? { Contribution.of(try dollars_in(entry)) }
pub fn miles_in(entry: Str) -> Miles? { Miles.of(try read_whole(entry)) }
pub fn bill_in(entry: Str) -> Amount? { Amount.of(try dollars_in(entry)) }

fn dollars_in(entry: Str) -> Usd? { read_dollars(entry, has_decimal_comma: has_decimal_comma()) }

// Where the decimal mark is a comma, a phone's keypad may have no other.
pub fn has_decimal_comma() -> Bool {
  // Some browsers report a language that they then refuse, such as "en-US@posix".
  language = navigator.language
  numbers = NumberFormat(language) catch _ { return false }
  numbers.format(1.5).has(',')
}

// Refuses words that are too long. A field's maxlength would cut a paste short, and say nothing.
pub fn check_length(label: Str, words: Str, most: Int) -> Bool {
  fits = words.char_count() <= most
  if fits { withdraw_refusal(label) } else { refuse(label, "Enter up to {most} characters.") }
  fits
}

// This is a toast so that it's still seen if the field was left for another screen. Only the
// latest shows, since a pile of them would cover the fields.
action refuse(label: Text, advice: Text) {
  restart if running

  @refused_field = label
  _ = await toasts.show_with_button("{label}: {advice}", "OK", kind: :error)
}

pub fn withdraw_refusal(label: Str) {
  if label == @refused_field { refuse.stop() }
}
