// The steps behind `choosing_settles` and `the_chosen_term_applies`, in verdicts.stet.
part of finding

// A choice between terms changes which of them stand, and not what any of them comes to.
proof fn rulings_change_no_reading(case: Case, other: Case, party: Party) {
  require case.form.terms.all == other.form.terms.all
  require case.form.neighbors == other.form.neighbors
  require case.situation == other.situation and case.line == other.line

  claim if case.read(party) returns here and other.read(party) returns there { here == there }
}

proof fn rivals_are_one(terms: Terms, a: Term, b: Term) {
  require terms.all.has(a) and terms.all.has(b)

  claim if a.competes_with(b) { a == b }
}
