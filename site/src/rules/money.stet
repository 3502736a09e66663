// Dollars and cents, and the one way in which a bill is ever divided.

pub type Usd = Decimal(2)

pub const max_amount: Usd = 10_000_000

pub type Amount = Usd where 0 <= it <= max_amount

pub const amount_advice = "Enter dollars and cents from 0 to 10,000,000."

// A bill and what each payer owes of it. Only this file can make one, so any shares that the page
// shows have to keep the claims below.
pub type Split { pub readonly bill: Amount, pub readonly shares: List<Usd> }
  claim @shares.sum(share => share.units) == @bill.units
  claim every share in @shares { share >= 0 }

// Divides a bill in proportion to the weights. A leftover cent goes to whoever lost the most by
// rounding, and on a tie to whoever comes first. Gives none if there's nobody to pay.
pub fn divide(bill: Amount, weights: [Int]) -> Split? {
  spec whole = weights.sum()
  claim (result is not none) == (weights.all(weight => weight >= 0) and whole > 0)
  claim if result is some(split) { split.bill == bill and split.shares.size == weights.size }

  // Each share is less than a cent away from the exact fraction.
  claim if result is some(split) {
    every i in 0..weights.size {
      -whole < split.shares[i].units * whole - bill.units * weights[i] < whole
    }
  }

  // A leftover cent never lands on someone who has no part in the bill.
  claim if result is some(split) {
    every i in 0..weights.size { weights[i] != 0 or split.shares[i] == 0 }
  }

  Split { bill, shares: try Usd(bill).split_by_weights(weights) }
}

// Writes an amount such as "$1,487.05".
pub fn dollars(amount: Usd) -> Text {
  "${(amount.units / 100).with_commas()}.{(amount.units % 100).zero_pad(2)}"
}
