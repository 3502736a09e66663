// What a verdict promises about guesses, choices and corrections. None of this runs in the page,
// and each of those three has its steps in one file of lemmas/.
part of finding

// Whether two cases are the same but for the miles that were guessed and the bill that was made up.
pub spec fn differ_only_in_guesses(case: Case, other: Case) -> Bool {
  (people, others) = (case.form.neighbors.all, other.form.neighbors.all)

  case.form.terms == other.form.terms
    and case.line.item == other.line.item
    and case.is_a_guests_bill() == other.is_a_guests_bill()
    and case.guest_refuses() == other.guest_refuses()
    and case.situation.driver == other.situation.driver
    and case.situation.mover == other.situation.mover
    and people.size == others.size
    and every i in 0..people.size {
      people[i].seat == others[i].seat and people[i].details.paid_in == others[i].details.paid_in
    }
}

// Once a line is settled, no other miles and no other bill make two standing terms share it out
// differently.
pub proof fn no_guess_hides_a_difference(case: Case, other: Case, a: Term, b: Term) {
  require differ_only_in_guesses(case, other) and examine(case).is_settled()
  require case.form.terms.all.has(a) and not case.form.terms.is_overruled(a, case.line.item)
  require case.form.terms.all.has(b) and not case.form.terms.is_overruled(b, case.line.item)
  require not is_excepted(case, a) and not is_excepted(case, b)

  claim if a.party_for(case.line.item) is some(a_party)
      and b.party_for(case.line.item) is some(b_party)
      and case.read(a_party) returns _
      and case.read(b_party) returns _
      and other.read(a_party) returns :assigns(by_a, _)
      and other.read(b_party) returns :assigns(by_b, _) {
    by_a == by_b
  }

  if a.party_for(case.line.item) is some(a_party) and b.party_for(case.line.item) is some(b_party) {
    prove offers_for(case).has(offer_of(case, a, a_party))
    prove offers_for(case).has(offer_of(case, b, b_party))
    agreement_is_no_luck(case, other, a_party, b_party)
  }
}

// Choosing a side as the page does is never refused, and settles the line as that side showed it.
// Nothing calls this, and it's here only for its claim. It takes the same steps as `choose` in
// views/finding_card.stet, and is a plain function because a proof can't change a form.
pub fn choosing_settles(case: Case, winner: Offer) -> Bool {
  claim result

  before = examine(case)
  if not before.offers.has(winner) { return true }
  :assigns(assignment, _) = winner.reading else return true
  losers = before.losers_to(winner)
  prove case.form.terms.can_rule(case.line.item, winner.term, losers)
  var form = copy case.form
  form.rule(case.line.item, winner.term, losers)
  chosen = Case { form, situation: case.situation, line: case.line }
  after = examine(chosen)
  prove not form.terms.is_overruled(winner.term, case.line.item)
  prove losers.all(loser => form.terms.is_overruled(loser, case.line.item))

  // Each term still says what it said before the choice.
  prove every offer in after.offers {
    before.offers.any(was => was.term == offer.term and was.reading == offer.reading)
  } by {
    // A reading depends on the terms, and not on the choices between them.
    if offer.term.party_for(case.line.item) is some(party) {
      rulings_change_no_reading(case, chosen, party)
    }
  }

  prove every offer in after.offers { offer.is_overruled or offer.reading == winner.reading }
  prove after.offers.map(offer => offer.term).has(winner.term)
  after.verdict == :settled(assignment)
}

// Where the agreement says that a term applies to a cost, that cost is never settled another way.
pub proof fn the_chosen_term_applies(case: Case, ruling: Ruling) {
  require case.form.terms.rulings.has(ruling) and ruling.item == case.line.item

  claim ruling.winner.party_for(ruling.item) is not none
  claim if examine(case) returns finding
      and finding.verdict is :settled(assignment)
      and ruling.winner.party_for(ruling.item) is some(party)
      and case.read(party) returns reading {
    reading is :assigns(given, _) and given == assignment
  }

  if examine(case) returns finding {
    if is_excepted(case, ruling.winner) {
      // The only other term that could settle it is the one that lost, so it's a gap.
      prove ruling.loser != ruling.winner
      prove every term in case.form.terms.all {
        not term.speaks_to(ruling.item) or term == ruling.winner or term == ruling.loser
      } by {
        rivals_are_one(case.form.terms, term, ruling.winner)
        rivals_are_one(case.form.terms, term, ruling.loser)
        rivals_are_one(case.form.terms, ruling.winner, ruling.loser)
      }

      prove not finding.is_settled()
    } else {
      prove finding.offers.map(offer => offer.term).has(ruling.winner)
    }
  }
}

// Whether it's the same line of the same story, with the same cast, before and after a correction.
pub spec fn is_corrected_case(before: Case, after: Case, correction: Correction) -> Bool {
  after.form.is_corrected_from(before.form, correction)
    and correction.turns_line(before.line, after.line)
    and (before.line.item is not :custom(_)
      or before.form.custom_stories.any(story => story.has(before.line.item)))
    and after.situation.driver == before.situation.driver
    and after.situation.mover == before.situation.mover
    and match before.situation.story {
      :custom(was) => after.situation.story is :custom(now) and correction.turns_story(was, now)
      else => after.situation.story == before.situation.story
    }
}

// A correction changes no verdict and no share, of that line or any other, whoever is in the story.
pub proof fn a_correction_changes_no_share(before: Case, after: Case, correction: Correction) {
  require is_corrected_case(before, after, correction)

  claim if examine(before) returns was and examine(after) returns now { now.verdict == was.verdict }

  if offers_for(before) returns was and offers_for(after) returns now {
    corrections_change_no_offer(before, after, correction)
    like_offers_are_judged_alike(was, now)
  }
}
