// The steps behind `no_guess_hides_a_difference`, in verdicts.stet.
part of finding

// Parties whose readings are equal are still given the same shares under any other guesses.
proof fn agreement_is_no_luck(case: Case, other: Case, a: Party, b: Party) {
  require differ_only_in_guesses(case, other)

  claim if case.read(a) returns here_a
      and case.read(b) returns here_b
      and here_a is :assigns(_, _)
      and here_a == here_b
      and other.read(a) returns :assigns(by_a, _)
      and other.read(b) returns :assigns(by_b, _) {
    by_a == by_b
  }

  if case.line.item.kind() != :duty { shares_are_no_luck(case, other, a, b) }
}

proof fn shares_are_no_luck(case: Case, other: Case, a: Party, b: Party) {
  require differ_only_in_guesses(case, other)

  claim if case.share_out(a) returns here_a
      and case.share_out(b) returns here_b
      and here_a == here_b
      and other.share_out(a) returns :assigns(by_a, _)
      and other.share_out(b) returns :assigns(by_b, _) {
    by_a == by_b
  }

  // Either the two have one formula, or else neither's shares can change.
  formula_has_no_guess(case, other, a)
  formula_has_no_guess(case, other, b)
  fixed_shares_have_no_guess(case, other, a)
  fixed_shares_have_no_guess(case, other, b)
}

proof fn fixed_shares_have_no_guess(case: Case, other: Case, party: Party) {
  require differ_only_in_guesses(case, other)

  claim if case.share_out(party) returns :assigns(here, none)
      and other.share_out(party) returns :assigns(there, _) {
    here == there
  }

  formula_has_no_guess(case, other, party)
  fact_has_no_guess(case, other)
}

proof fn formula_has_no_guess(case: Case, other: Case, party: Party) {
  require differ_only_in_guesses(case, other)

  claim if case.formula_for(party) returns here and other.formula_for(party) returns there {
    here == there
  }

  // An equal split takes what's above the driver's limit, and may take what a guest won't pay.
  ratio_has_no_guess(case, other, :equally, :usual)
}

proof fn ratio_has_no_guess(case: Case, other: Case, basis: Basis, circle: Circle) {
  require differ_only_in_guesses(case, other)

  claim if case.ratio_by(basis, circle) returns here
      and other.ratio_by(basis, circle) returns there {
    here == there
  }
}

proof fn weights_have_no_guess(case: Case, other: Case, measure: Basis, absent: Seat?) {
  require differ_only_in_guesses(case, other) and measure != :by_miles

  claim if case.weigh(measure, absent) returns here and other.weigh(measure, absent) returns there {
    here == there
  }
}

proof fn fact_has_no_guess(case: Case, other: Case) {
  require differ_only_in_guesses(case, other)

  claim if case.is_bill_a_fact() returns true
      and case.bill() returns here
      and other.bill() returns there {
    here == there
  }

  // The car is owned either equally or by the money put in, and neither is a guess.
  weights_have_no_guess(case, other, :equally, none)
  weights_have_no_guess(case, other, :by_money, none)
}
