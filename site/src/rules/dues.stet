// What each kind of party is due to pay, stated apart from the formulas that work it out.
part of reading

// Whether an owner takes part in a split. Only one who has moved away may not.
pub spec fn Case.takes_part(self, person: Neighbor, circle: Circle) -> Bool {
  moving = @form.terms.choice_for(:moving)
  still_pays = moving == :moving_pays
    or (moving == :moving_standing and @line.item is :insurance | :premium_rise | :registration)

  person.seat != @situation.mover or circle == :everyone or (circle == :usual and still_pays)
}

// What an owner's share is in proportion to.
pub spec fn Case.stake(self, person: Neighbor, basis: Basis, circle: Circle) -> Int {
  owned_by_money = @form.terms.choice_for(:shares) == :shares_by_money
  if not @takes_part(person, circle) { return 0 }
  if basis == :by_miles { return person.details.monthly_miles else 0 }
  if basis == :equally or (basis == :by_share and not owned_by_money) { return 1 }
  person.details.paid_in?.units else 0
}

// A stake for each neighbor, and none for a guest.
pub spec fn Case.stakes(self, basis: Basis, circle: Circle) -> [Int] {
  @form.neighbors.all.map(person => @stake(person, basis, circle)) + [0]
}

// Whether each share is less than a cent from its exact fraction of the bill.
pub spec fn is_in_proportion(split: Split, stakes: [Int]) -> Bool {
  whole = stakes.sum()

  split.shares.size == stakes.size and every i in 0..stakes.size {
    -whole < split.shares[i].units * whole - split.bill.units * stakes[i] < whole
  }
}

// A cost that's split goes by the measure that its term names, among those who take part.
pub proof fn a_split_follows_the_stakes(case: Case, basis: Basis, circle: Circle) {
  claim if case.read(:split(basis, circle)) returns :assigns(:shares(split), _) {
    is_in_proportion(split, case.stakes(basis, circle))
  }

  if case.line.item.kind != :duty { shares_follow_the_stakes(case, basis, circle) }
}

proof fn shares_follow_the_stakes(case: Case, basis: Basis, circle: Circle) {
  claim if case.share_out(:split(basis, circle)) returns :assigns(:shares(split), _) {
    is_in_proportion(split, case.stakes(basis, circle))
  }

  if case.share_out(:split(basis, circle)) returns :assigns(:shares(split), _)
      and case.ratio_by(basis, circle) returns ratio
      and case.weights_in(ratio) returns weights {
    ratio_follows_the_stakes(case, basis, circle)
    prove is_in_proportion(split, weights)
    scaling_keeps_proportion(split, weights, case.stakes(basis, circle))
  }
}

// Whether one list of weights is a multiple of the other.
spec fn is_scaled(weights: [Int], stakes: [Int]) -> Bool {
  weights.size == stakes.size
    and stakes.sum() > 0
    and every i in 0..stakes.size { weights[i] * stakes.sum() == stakes[i] * weights.sum() }
}

proof fn scaling_keeps_proportion(split: Split, weights: [Int], stakes: [Int]) {
  require is_in_proportion(split, weights) and is_scaled(weights, stakes)

  claim is_in_proportion(split, stakes)

  prove every i in 0..stakes.size {
    -stakes.sum()
      < split.shares[i].units * stakes.sum() - split.bill.units * stakes[i]
      < stakes.sum()
  } by {
    rescale(
      split.shares[i].units,
      split.bill.units,
      weights[i],
      weights.sum(),
      stakes[i],
      stakes.sum(),
    )
  }
}

proof fn rescale(share: Int, bill: Int, a: Int, a_whole: Int, b: Int, b_whole: Int) {
  require -a_whole < share * a_whole - bill * a < a_whole
  require b_whole > 0 and a * b_whole == b * a_whole

  claim -b_whole < share * b_whole - bill * b < b_whole

  prove (share * a_whole - bill * a) * b_whole == (share * b_whole - bill * b) * a_whole
}

proof fn weights_are_the_stakes(case: Case, basis: Basis, circle: Circle) {
  claim if case.measure_for(basis) returns measure
      and case.weigh(measure, case.absent_from(circle)) returns weights {
    weights == case.stakes(basis, circle) and weights.sum() > 0
  }
}

proof fn ratio_follows_the_stakes(case: Case, basis: Basis, circle: Circle) {
  claim if case.ratio_by(basis, circle) returns ratio and case.weights_in(ratio) returns weights {
    is_scaled(weights, case.stakes(basis, circle))
  }

  weights_are_the_stakes(case, basis, circle)
  if case.measure_for(basis) returns measure
      and case.weigh(measure, case.absent_from(circle)) returns weights {
    lowest_terms_are_scaled(weights)
    people = case.form.neighbors.all
    absent = case.absent_from(circle)
    payers = people.filter(neighbor => neighbor.seat != absent)
    if measure == :by_miles and payers is [only] {
      prove every person in people { person.seat == only.seat or person.seat == absent } by {
        prove person.seat == absent or payers.has(person)
      }

      position = people.find(only) else 0
      prove people[position] == only
      if case.alone(only.seat) returns :fixed(alone) {
        only_one(weights, position)
        only_one(alone, position)
        prove is_scaled(alone, weights)
      }
    }
  }
}

proof fn only_one(weights: [Int], position: Int) {
  require 0 <= position < weights.size
  require every i in 0..weights.size { i == position or weights[i] == 0 }

  claim weights.sum() == weights[position]
}

proof fn lowest_terms_are_scaled(weights: [Int]) {
  require weights.sum() > 0

  claim if in_lowest_terms(weights) returns lowest { is_scaled(lowest, weights) }

  if in_lowest_terms(weights) returns lowest and common_divisor(weights) returns divisor {
    prove every i in 0..weights.size { weights[i] == lowest[i] * divisor }
    sums_scale(lowest, weights, divisor)
  }
}

proof fn sums_scale(small: [Int], large: [Int], factor: Int) {
  require small.size == large.size and every i in 0..large.size { large[i] == small[i] * factor }

  claim large.sum() == small.sum() * factor

  if small.size > 0 { sums_scale(small[1..], large[1..], factor) }
}

spec fn divides(divisor: Int, number: Int) -> Bool {
  number == 0 or (divisor > 0 and number % divisor == 0)
}

proof fn dividing_is_passed_on(a: Int, b: Int, c: Int) {
  require divides(a, b) and divides(b, c)

  claim divides(a, c)

  if c != 0 { prove c == a * ((b / a) * (c / b)) }
}
