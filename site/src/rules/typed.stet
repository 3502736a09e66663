// Reads figures as people type them. A field's own reader won't take a dollar sign.
import unicode
import ./money { Usd }

// Reads "4500.5" or "$4,500.50". With `has_decimal_comma`, it also reads "4500,5".
pub fn read_dollars(typed: Str, has_decimal_comma: Bool = false) -> Usd? {
  text = in_ascii(typed)
  number = unicode.trim(text.strip_prefix("$") else text)

  // Usd.read would take a slip such as "45e0" for an exponent.
  if number.lower_ascii().has('e') { return none }
  ends_in_cents = number.cut(',').1 is some(rest) and rest.size <= 2
  (whole, cents) = number.cut(if has_decimal_comma and ends_in_cents { ',' } else { '.' })
  digits = try without_commas(whole)
  fraction = cents else return Usd.read(digits)

  // Whoever types "4.500" may well mean thousands.
  if fraction.size > 2 { none } else { Usd.read("{digits}.{fraction}") }
}

pub fn read_whole(typed: Str) -> Int? { (try without_commas(in_ascii(typed))).to_int() }

// Some keyboards have other digits, and Arabic ones have their own decimal mark.
fn in_ascii(typed: Str) -> Text {
  var text = ""
  for char in unicode.trim(typed).chars {
    if unicode.digit_value(char) is some(digit) {
      text.add("{digit}")
    } else {
      text.push_char(char)
    }
  }

  text.replace("٫", ".")
}

// A comma has to be where it groups digits, as in 100,000 or India's 1,00,000. So a slip such as
// "4,50" isn't taken for 450.
fn without_commas(number: Str) -> Text? {
  groups = number.split(',').list()
  if groups.size == 1 { return number }
  is_grouped = 1 <= groups[0].size <= 3
    and not number.starts_with("0")
    and groups[1..].all(group => 2 <= group.size <= 3 and group.parse_digits(10) is not none)
    and groups[groups.size - 1].size == 3

  if is_grouped { groups.join("") } else { none }
}
