fn shares_of(bill: Amount, weights: [Int]) -> List<Text> {
  split = divide(bill, weights) else return []
  split.shares.map(share => dollars(share))
}

test "a leftover cent goes to the first of those who tie" {
  expect shares_of(100, [1, 1, 1]) == ["$33.34", "$33.33", "$33.33"]
}

test "a leftover cent goes to whoever lost the most by rounding" {
  expect shares_of(1, [1, 2]) == ["$0.33", "$0.67"]
}

test "someone with no part in a bill isn't given its leftover cent" {
  expect shares_of(0.01, [0, 1, 1]) == ["$0.00", "$0.01", "$0.00"]
}

test "a bill that nobody has a part in isn't divided" {
  expect divide(10, [0, 0]) is none
  expect divide(10, []) is none
}

test "the largest bill can be divided by the largest weights" {
  expect shares_of(max_amount, [36_000_000_000, 18_000_000_000])
    == ["$6,666,666.67", "$3,333,333.33"]
}

expect dollars(0) == "$0.00"
expect dollars(1487.05) == "$1,487.05"
