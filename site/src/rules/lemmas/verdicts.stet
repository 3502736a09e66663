// The steps behind `a_correction_changes_no_share`, in finding.stet.
part of finding

spec fn say_the_same(was: [Offer], now: [Offer]) -> Bool {
  now.size == was.size and every i, offer in was {
    now[i].reading == offer.reading and now[i].is_overruled == offer.is_overruled
  }
}

proof fn like_offers_are_judged_alike(was: [Offer], now: [Offer]) {
  require say_the_same(was, now)

  claim judge(now) == judge(was)
}

proof fn corrections_change_no_offer(before: Case, after: Case, correction: Correction) {
  require is_corrected_case(before, after, correction)

  claim if offers_for(before) returns was and offers_for(after) returns now {
    say_the_same(was, now)
  }

  if offers_for(before) returns was and offers_for(after) returns now {
    prove every i, term in before.form.terms.all {
      after.form.terms.all[i].party_for(after.line.item) == term.party_for(before.line.item)
    }

    the_same_terms_speak(
      before.form.terms.all, after.form.terms.all, before.line.item, after.line.item, correction,
    )
    prove now.size == was.size
    prove every i, offer in was {
      speak_alike(offer.term, now[i].term, before.line.item, after.line.item, correction)
    }

    prove every party: Party {
      if before.read(party) returns a and after.read(party) returns b { a == b }
    } by {
      corrections_change_no_reading(before, after, correction, party)
    }

    prove every i, offer in was { now[i].reading == offer.reading }
    prove every ruling in before.form.terms.rulings { ruling.item is not :custom(_) }
    prove every i, offer in was { now[i].is_overruled == offer.is_overruled }
  }
}

spec fn speak_alike(
  term: Term,
  other: Term,
  item: Item,
  other_item: Item,
  correction: Correction,
) -> Bool {
  correction.turns_term(term, other) and term.party_for(item) == other.party_for(other_item)
}

proof fn the_same_terms_speak(
  was: [Term],
  now: [Term],
  item: Item,
  new_item: Item,
  correction: Correction,
) {
  require now.size == was.size
    and every i, term in was { speak_alike(term, now[i], item, new_item, correction) }

  spec heard = was.filter(term => term.speaks_to(item))
  spec heard_now = now.filter(term => term.speaks_to(new_item))
  claim heard_now.size == heard.size
    and every i, term in heard { speak_alike(term, heard_now[i], item, new_item, correction) }

  if was.size > 0 {
    the_same_terms_speak(was[..was.size - 1], now[..was.size - 1], item, new_item, correction)
  }
}
