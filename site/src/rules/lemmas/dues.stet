// The steps behind `each_pays_what_is_due`, in dues.stet.
part of reading

proof fn shares_are_due(case: Case, party: Party) {
  claim if case.share_out(party) returns :assigns(:shares(split), _) {
    is_in_proportion(split, case.due(party, split.bill.units))
  }

  if case.share_out(party) returns :assigns(:shares(split), _)
      and case.formula_for(party) returns formula
      and case.weights_for(formula, split.bill) returns weights {
    weights_are_due(case, party, split.bill)
    prove is_in_proportion(split, weights)
    scaling_keeps_proportion(split, weights, case.due(party, split.bill.units))
  }
}

proof fn weights_are_due(case: Case, party: Party, bill: Amount) {
  claim if case.formula_for(party) returns formula
      and case.weights_for(formula, bill) returns weights
      and weights.sum() > 0 {
    is_scaled(weights, case.due(party, bill.units))
  }

  // One ratio shares out the whole bill, unless that's over a driver's limit.
  first_follows_the_stakes(case, party)
  if party == :driver_first and bill.units > 50_000 { weights_over_the_limit_are_due(case, bill) }
}

proof fn weights_over_the_limit_are_due(case: Case, bill: Amount) {
  require bill.units > 50_000

  claim if case.formula_for(:driver_first) returns formula
      and case.weights_for(formula, bill) returns weights
      and weights.sum() > 0 {
    is_scaled(weights, case.due(:driver_first, bill.units))
  }

  first_follows_the_stakes(case, :driver_first)
  ratio_follows_the_stakes(case, :equally, :usual)
  if case.formula_for(:driver_first) returns formula
      and case.weights_for(formula, bill) returns weights
      and weights.sum() > 0
      and case.weights_in(formula.first) returns a
      and case.weights_in(formula.rest) returns b {
    (first, rest, above) =
      (case.driver_stakes(), case.stakes(:equally, :usual), bill.units - 50_000)
    prove is_scaled(b, rest)
    if formula.rest == formula.first {
      equal_parts_are_scaled(a, first, rest, 50_000, above)
    } else {
      prove a.size == b.size
      prove weights == in_two_parts(a, 50_000, b, above)
      two_parts_add_up(a, b, 50_000, above)
      prove a.sum() != 0
      two_parts_are_scaled(a, first, b, rest, 50_000, above)
    }
  }
}

proof fn two_parts_are_scaled(a: [Int], first: [Int], b: [Int], rest: [Int], low: Int, high: Int) {
  require is_scaled(a, first) and is_scaled(b, rest) and a.size == b.size and low + high > 0

  claim is_scaled(in_two_parts(a, low, b, high), in_two_parts(first, low, rest, high))

  two_parts_add_up(first, rest, low, high)
  (weights, stakes) = (in_two_parts(a, low, b, high), in_two_parts(first, low, rest, high))
  prove every i in 0..a.size { weights[i] * stakes.sum() == stakes[i] * weights.sum() } by {
    prove weights[i] == a[i] * low * b.sum() + b[i] * high * a.sum()
    prove stakes[i] == first[i] * low * rest.sum() + rest[i] * high * first.sum()
  }
}

proof fn equal_parts_are_scaled(a: [Int], first: [Int], rest: [Int], low: Int, high: Int) {
  require is_scaled(a, first) and is_scaled(a, rest) and low + high > 0

  claim is_scaled(a, in_two_parts(first, low, rest, high))

  stakes = in_two_parts(first, low, rest, high)
  prove every i in 0..a.size { a[i] * stakes.sum() == stakes[i] * a.sum() } by {
    prove a[i] * first.sum() == first[i] * a.sum()
    prove stakes[i] == first[i] * low * rest.sum() + rest[i] * high * first.sum()
  }
}

proof fn two_parts_add_up(a: [Int], b: [Int], low: Int, high: Int) {
  require a.size == b.size

  claim in_two_parts(a, low, b, high).sum() == (low + high) * a.sum() * b.sum()

  sums_combine(in_two_parts(a, low, b, high), a, low * b.sum(), b, high * a.sum())
}

proof fn sums_combine(both: [Int], a: [Int], a_factor: Int, b: [Int], b_factor: Int) {
  require a.size == both.size and b.size == both.size
  require every i in 0..both.size { both[i] == a[i] * a_factor + b[i] * b_factor }

  claim both.sum() == a.sum() * a_factor + b.sum() * b_factor

  if both.size > 0 { sums_combine(both[1..], a[1..], a_factor, b[1..], b_factor) }
}

proof fn first_follows_the_stakes(case: Case, party: Party) {
  claim if case.formula_for(party) returns formula
      and case.weights_in(formula.first) returns weights
      and weights.sum() != 0 {
    is_scaled(weights, case.first_stakes(party))
  }

  if party is :split(basis, circle) { ratio_follows_the_stakes(case, basis, circle) }
}

// Whether the weights are in the same proportions as the stakes.
spec fn is_scaled(weights: [Int], stakes: [Int]) -> Bool {
  weights.size == stakes.size
    and stakes.sum() > 0
    and every i in 0..stakes.size { weights[i] * stakes.sum() == stakes[i] * weights.sum() }
}

proof fn scaling_keeps_proportion(split: Split, weights: [Int], stakes: [Int]) {
  require is_in_proportion(split, weights) and is_scaled(weights, stakes)

  claim is_in_proportion(split, stakes)
}

proof fn weights_are_the_stakes(case: Case, basis: Basis, circle: Circle) {
  claim if case.measure_for(basis) returns measure
      and case.weigh(measure, case.absent_from(circle)) returns weights {
    weights == case.stakes(basis, circle) and weights.sum() > 0
  }
}

proof fn ratio_follows_the_stakes(case: Case, basis: Basis, circle: Circle) {
  claim if case.ratio_by(basis, circle) returns ratio and case.weights_in(ratio) returns weights {
    is_scaled(weights, case.stakes(basis, circle))
  }

  weights_are_the_stakes(case, basis, circle)
  if case.measure_for(basis) returns measure
      and case.weigh(measure, case.absent_from(circle)) returns weights {
    lowest_terms_are_scaled(weights)
    people = case.form.neighbors.all
    absent = case.absent_from(circle)
    payers = people.filter(neighbor => neighbor.seat != absent)
    if measure == :by_miles and payers is [only] {
      prove every person in people { person.seat == only.seat or person.seat == absent } by {
        prove person.seat == absent or payers.has(person)
      }

      position = people.find(only) else 0
      prove people[position] == only
      if case.alone(only.seat) returns :fixed(alone) {
        only_one(weights, position)
        only_one(alone, position)
        prove is_scaled(alone, weights)
      }
    }
  }
}

proof fn only_one(weights: [Int], position: Int) {
  require 0 <= position < weights.size
  require every i in 0..weights.size { i == position or weights[i] == 0 }

  claim weights.sum() == weights[position]
}

proof fn lowest_terms_are_scaled(weights: [Int]) {
  require weights.sum() > 0

  claim if in_lowest_terms(weights) returns lowest { is_scaled(lowest, weights) }

  if in_lowest_terms(weights) returns lowest and common_divisor(weights) returns divisor {
    sums_combine(weights, lowest, divisor, lowest, 0)
  }
}

spec fn divides(divisor: Int, number: Int) -> Bool {
  number == 0 or (divisor > 0 and number % divisor == 0)
}
