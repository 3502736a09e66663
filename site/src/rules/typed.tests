import ./money { Amount, dollars }

test "any amount reads back as the page writes it, with or without the dollar sign" (
  amount: Amount,
  has_decimal_comma: Bool,
) {
  for typed in [dollars(amount), dollars(amount).replace("$", ""), "{amount}", " $ {amount} "] {
    expect read_dollars(typed, has_decimal_comma: has_decimal_comma) == Usd(amount)
  }
}

test "a dollar sign makes no difference to what's read" (typed: Text, has_decimal_comma: Bool) {
  if read_dollars(typed, has_decimal_comma: has_decimal_comma) is some(amount)
      and not typed.has('$') {
    expect read_dollars("${typed.trim()}", has_decimal_comma: has_decimal_comma) == amount
  }
}

test "any whole number reads back, with or without its commas" (number: u32) {
  expect read_whole("{number}") == Int(number)
    and read_whole(Int(number).with_commas()) == Int(number)
}

test "the other ways to write an amount are read" {
  for typed in ["$4,500", "4500.", "+4,500.0", "４５００", "٤٥٠٠٫٠"] {
    expect read_dollars(typed) == 4500
  }

  expect read_dollars("$.5") == 0.50 and read_dollars("1,00,000") == 100_000
}

test "what isn't plainly one amount is refused" {
  for typed in [
    "", "$", "$.", "$$5", "5$", "-$3", "abc", "1.005", "4.500", "4,50", "0,500", ",500", "4,500,",
    "4500,000", "4 500", "1.2.3", "4.5,0",
  ] {
    expect (typed, read_dollars(typed)) == (typed, none)
  }
}

test "a decimal comma doesn't turn thousands into cents" {
  expect read_dollars("$4,50", has_decimal_comma: true) == 4.50
  expect read_dollars("$4,500", has_decimal_comma: true) == 4500
  expect read_dollars("4.500,50", has_decimal_comma: true) is none
}

test "miles are whole, and aren't money" {
  for typed in ["", "200.5", "200,5", "1.250", "$200"] { expect read_whole(typed) is none }
}

test "a slip from 3 to the key below it isn't taken for an exponent" {
  expect read_dollars("45e0") is none
}

test "a wrong key anywhere in a figure is refused, unless it's a digit or a figure's own mark" {
  for typed in ["4530", "4,530", "45.30"] {
    for at in 0..typed.size {
      for key in u8('!')..=u8('~') {
        if "0123456789,.$+-".has(key) { continue }
        slip = "{typed[..at]}{Char(key)}{typed[at + 1..]}"
        expect (slip, read_dollars(slip), read_whole(slip)) == (slip, none, none)
      }
    }
  }
}
