// The steps behind `the_chosen_term_applies` and `a_correction_changes_no_share`, in finding.stet.
part of finding

proof fn rivals_are_one(terms: Terms, a: Term, b: Term) {
  require terms.all.has(a) and terms.all.has(b)

  claim if a.competes_with(b) { a == b }
}

spec fn say_the_same(was: [Offer], now: [Offer]) -> Bool {
  now.size == was.size and every i, offer in was {
    now[i].reading == offer.reading and now[i].is_overruled == offer.is_overruled
  }
}

proof fn like_offers_are_judged_alike(was: [Offer], now: [Offer]) {
  require say_the_same(was, now)

  claim judge(now) == judge(was)
}

proof fn corrections_change_no_offer(before: Case, after: Case, correction: Correction) {
  require is_corrected_case(before, after, correction)

  claim if offers_for(before) returns was and offers_for(after) returns now {
    say_the_same(was, now)
  }

  if offers_for(before) returns was and offers_for(after) returns now {
    prove every i, term in before.form.terms.all {
      after.form.terms.all[i].party_for(after.line.item) == term.party_for(before.line.item)
    }

    corrections_keep_the_forms_line(before, after, correction, :misfuel)
    corrections_keep_the_forms_line(before, after, correction, :deductible)
    corrections_keep_the_forms_line(before, after, correction, :guest_dent)
    prove every i, term in before.form.terms.all {
      is_excepted(after, after.form.terms.all[i]) == is_excepted(before, term)
    }

    the_same_terms_speak(before.form.terms.all, after.form.terms.all, before, after, correction)
    prove now.size == was.size
    prove every i, offer in was {
      speak_alike(offer.term, now[i].term, before, after, correction)
    }

    prove every party: Party {
      if before.read(party) returns a and after.read(party) returns b { a == b }
    } by {
      corrections_change_no_reading(before, after, correction, party)
    }

    prove every i, offer in was { now[i].reading == offer.reading }
    prove every ruling in before.form.terms.rulings { ruling.item is not :custom(_) }
    prove every i, offer in was { now[i].is_overruled == offer.is_overruled }
  }
}

spec fn speak_alike(
  term: Term,
  other: Term,
  before: Case,
  after: Case,
  correction: Correction,
) -> Bool {
  correction.turns_term(term, other)
    and term.party_for(before.line.item) == other.party_for(after.line.item)
    and is_excepted(before, term) == is_excepted(after, other)
}

proof fn the_same_terms_speak(
  was: [Term],
  now: [Term],
  before: Case,
  after: Case,
  correction: Correction,
) {
  require now.size == was.size
    and every i, term in was { speak_alike(term, now[i], before, after, correction) }

  spec heard =
    was.filter(term => term.speaks_to(before.line.item) and not is_excepted(before, term))
  spec heard_now =
    now.filter(term => term.speaks_to(after.line.item) and not is_excepted(after, term))
  claim heard_now.size == heard.size
    and every i, term in heard { speak_alike(term, heard_now[i], before, after, correction) }

  if was.size > 0 {
    the_same_terms_speak(was[..was.size - 1], now[..was.size - 1], before, after, correction)
  }
}
