// The steps behind `a_correction_changes_no_share`, in verdicts.stet. A verdict goes only by the
// offers, an offer by its term and its reading, and a reading by nothing that a correction changes.
part of finding

spec fn say_the_same(was: [Offer], now: [Offer]) -> Bool {
  now.size == was.size and every i, offer in was {
    now[i].reading == offer.reading and now[i].is_overruled == offer.is_overruled
  }
}

proof fn like_offers_are_judged_alike(was: [Offer], now: [Offer]) {
  require say_the_same(was, now)

  claim judge(now) == judge(was)
}

proof fn corrections_change_no_offer(before: Case, after: Case, correction: Correction) {
  require is_corrected_case(before, after, correction)

  claim if offers_for(before) returns was and offers_for(after) returns now {
    say_the_same(was, now)
  }

  if offers_for(before) returns was and offers_for(after) returns now {
    prove every i, term in before.form.terms.all {
      after.form.terms.all[i].party_for(after.line.item) == term.party_for(before.line.item)
    }

    corrections_keep_the_forms_line(before, after, correction, :misfuel)
    corrections_keep_the_forms_line(before, after, correction, :deductible)
    corrections_keep_the_forms_line(before, after, correction, :guest_dent)
    prove every i, term in before.form.terms.all {
      is_excepted(after, after.form.terms.all[i]) == is_excepted(before, term)
    }

    the_same_terms_speak(before.form.terms.all, after.form.terms.all, before, after, correction)
    prove now.size == was.size
    prove every i, offer in was {
      speak_alike(offer.term, now[i].term, before, after, correction)
    }

    prove every party: Party {
      if before.read(party) returns a and after.read(party) returns b { a == b }
    } by {
      corrections_change_no_reading(before, after, correction, party)
    }

    prove every i, offer in was { now[i].reading == offer.reading }
    prove every ruling in before.form.terms.rulings { ruling.item is not :custom(_) }
    prove every i, offer in was { now[i].is_overruled == offer.is_overruled }
  }
}

spec fn speak_alike(
  term: Term,
  other: Term,
  before: Case,
  after: Case,
  correction: Correction,
) -> Bool {
  correction.turns_term(term, other)
    and term.party_for(before.line.item) == other.party_for(after.line.item)
    and is_excepted(before, term) == is_excepted(after, other)
}

proof fn the_same_terms_speak(
  was: [Term],
  now: [Term],
  before: Case,
  after: Case,
  correction: Correction,
) {
  require now.size == was.size
    and every i, term in was { speak_alike(term, now[i], before, after, correction) }

  spec heard =
    was.filter(term => term.speaks_to(before.line.item) and not is_excepted(before, term))
  spec heard_now =
    now.filter(term => term.speaks_to(after.line.item) and not is_excepted(after, term))
  claim heard_now.size == heard.size
    and every i, term in heard { speak_alike(term, heard_now[i], before, after, correction) }

  if was.size > 0 {
    the_same_terms_speak(was[..was.size - 1], now[..was.size - 1], before, after, correction)
  }
}

proof fn corrections_change_no_reading(
  before: Case,
  after: Case,
  correction: Correction,
  party: Party,
) {
  require is_corrected_case(before, after, correction)

  claim if before.read(party) returns was and after.read(party) returns now { now == was }

  prove every question: Question {
    after.form.terms.option_for(question) == before.form.terms.option_for(question)
  } by {
    corrections_change_no_answer(before.form, after.form, correction, question)
  }

  prove after.line.item.kind() == before.line.item.kind()

  corrections_keep_the_forms_line(before, after, correction, :guest_dent)

  alike_cases_read_alike(before, after, party)
}

proof fn corrections_change_no_answer(
  before: Form,
  after: Form,
  correction: Correction,
  question: Question,
) {
  require after.is_corrected_from(before, correction)

  claim after.terms.option_for(question) == before.terms.option_for(question)
}

proof fn corrections_keep_the_forms_line(
  before: Case,
  after: Case,
  correction: Correction,
  item: Item,
) {
  require is_corrected_case(before, after, correction) and item is not :custom(_)

  claim after.has_line(item) == before.has_line(item)
}

// Whether the cases have in common all that a reading goes by.
spec fn are_alike(case: Case, other: Case) -> Bool {
  (item, other_item) = (case.line.item, other.line.item)

  identical(case.form.neighbors, other.form.neighbors)
    and (every question: Question {
      case.form.terms.option_for(question) == other.form.terms.option_for(question)
    })
    and case.situation.driver == other.situation.driver
    and case.situation.mover == other.situation.mover
    and case.situation.story.guest_refuses() == other.situation.story.guest_refuses()
    and case.line.figure == other.line.figure
    and item.kind() == other_item.kind()
    and case.is_driver_a_guest() == other.is_driver_a_guest()
    and item.is_standing_cost() == other_item.is_standing_cost()
    and (item == :buyout) == (other_item == :buyout)
}

proof fn alike_cases_read_alike(case: Case, other: Case, party: Party) {
  require are_alike(case, other)

  claim if case.read(party) returns here and other.read(party) returns there { here == there }

  prove case.is_left_unpaid(party) == other.is_left_unpaid(party)
  prove case.uses_usual_circle(party) == other.uses_usual_circle(party)
  prove case.relies_on(party) == other.relies_on(party)

  filter_same(
    case.relies_on(party),
    question => case.form.terms.option_for(question) is none,
    question => other.form.terms.option_for(question) is none,
  )

  alike_cases_share_alike(case, other, party)
}

proof fn alike_cases_share_alike(case: Case, other: Case, party: Party) {
  require are_alike(case, other)

  claim if case.share_out(party) returns here and other.share_out(party) returns there {
    here == there
  }

  claim if case.share_out(party) fails _ { not (other.share_out(party) returns _) }
  claim if other.share_out(party) fails _ { not (case.share_out(party) returns _) }
  claim if case.share_out(party) fails here and other.share_out(party) fails there { here == there }

  alike_cases_have_one_formula(case, other, party)
  alike_cases_have_one_bill(case, other)
}

proof fn alike_cases_have_one_formula(case: Case, other: Case, party: Party) {
  require are_alike(case, other)

  claim if case.formula_for(party) returns here and other.formula_for(party) returns there {
    here == there
  }
}

proof fn alike_cases_have_one_bill(case: Case, other: Case) {
  require are_alike(case, other)

  claim if case.bill() returns here and other.bill() returns there { here == there }
}
