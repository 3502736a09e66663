// Sets all the terms that speak to a cost or a duty side by side, and says whether they settle it.
// verdicts.stet has the claims that compare one verdict with another.
import ./causes { Causes, causes_of }
import ./correction { Correction }
import ./form { Form }
import ./items { Basis, Circle, Item, Party, Seat }
import ./money { Amount }
import ./options { questions_about }
import ./questions { Question }
import ./reading { Assignment, Case, Reading }
import ./stories { Line }
import ./terms { Ruling, Term, Terms }

part verdicts
part lemmas/corrections
part lemmas/guesses
part lemmas/rulings

// What one term says about a line.
pub data Offer { term: Term, reading: Reading, is_overruled: Bool }

pub type Verdict = settled(Assignment) | contradiction | gap

// Whether the term says "unless a driver's mistake caused it", and the situation shows that one
// did.
pub spec fn is_excepted(case: Case, term: Term) -> Bool {
  term is :answer(answer)
    and answer.option == :breakdown_by_miles
    and case.line.item is :tow | :breakdown
    and (case.has_line(:misfuel) or case.has_line(:deductible) or case.has_line(:guest_dent))
}

pub fn offers_for(case: Case) -> List<Offer> {
  // Every term that speaks to the line is heard, unless it leaves the line out here, and no other.
  claim every term in case.form.terms.all {
    if term.party_for(case.line.item) is some(party) and not is_excepted(case, term) {
      result.has(offer_of(case, term, party))
    }
  }

  claim result.map(offer => offer.term) == case.form.terms.all.filter(
    term => term.speaks_to(case.line.item) and not is_excepted(case, term)
  )

  // What a term offers is what its own party comes to.
  claim every offer in result {
    case.form.terms.all.has(offer.term)
      and offer.term.party_for(case.line.item) is some(party)
      and offer.reading == case.read(party)
  }

  // Only the neighbors' own ruling sets a term aside.
  claim every offer in result {
    offer.is_overruled == any ruling in case.form.terms.rulings {
      ruling.item == case.line.item and ruling.loser == offer.term
    }
  }

  causes = causes_of(case.line.item, case.situation.lines)
  case.form.terms.all.filter_map(term => {
    party = try term.party_for(case.line.item)
    if term.leaves_out(causes) { return none }
    offer_of(case, term, party)
  })
}

fn offer_of(case: Case, term: Term, party: Party) -> Offer {
  Offer {
    term,
    reading: case.read(party),
    is_overruled: case.form.terms.is_overruled(term, case.line.item),
  }
}

spec fn clash(a: Offer, b: Offer) -> Bool {
  not a.is_overruled
    and not b.is_overruled
    and a.reading is :assigns(_, _)
    and b.reading is :assigns(_, _)
    and a.reading != b.reading
}

pub fn judge(offers: [Offer]) -> Verdict {
  // When two terms assign a line differently, the form doesn't pick one.
  claim (result == :contradiction) == any a in offers {
    any b in offers { clash(a, b) }
  }

  // Nobody is given a cost or a duty unless a term says so, and no standing term says otherwise.
  claim if result is :settled(assignment) {
    offers.any(offer => not offer.is_overruled)
      and offers.all(
        offer => offer.is_overruled or (offer.reading is :assigns(given, _) and given == assignment)
      )
  }

  // Standing terms that settle a line have one formula, so they don't agree just by luck.
  claim if result is :settled(_) {
    every a in offers {
      every b in offers { a.is_overruled or b.is_overruled or a.reading == b.reading }
    }
  }

  // A gap is only reported if no term stands, or one can't be worked out.
  claim if result == :gap {
    offers.all(offer => offer.is_overruled)
      or offers.any(offer => not offer.is_overruled and offer.reading is :needs(_))
  }

  first = offers.first_where(offer => not offer.is_overruled and offer.reading is :assigns(_, _))
    else return :gap
  :assigns(assignment, _) = first.reading else return :gap
  others = offers.filter(offer => not offer.is_overruled and offer.reading != first.reading)
  if others.any(offer => offer.reading is :assigns(_, _)) { return :contradiction }
  if others.is_empty() { :settled(assignment) } else { :gap }
}

pub type Finding {
  pub readonly line: Line,
  // This is none for a duty, and for a buyout whose price isn't agreed.
  pub readonly bill: Amount?,
  pub readonly causes: Causes,
  pub readonly offers: List<Offer>,
  pub readonly verdict: Verdict,
  // The questions that have a part in the verdict, or could close the gap.
  pub readonly questions: List<Question>,
}

pub fn examine(case: Case) -> Finding {
  claim result.line == case.line
  claim result.offers == offers_for(case) and result.verdict == judge(result.offers)

  // Nobody is charged under a term that leaves the line out.
  claim every offer in result.offers { not is_excepted(case, offer.term) }
  claim if result.verdict is :settled(_) {
    any term in case.form.terms.all {
      term.speaks_to(case.line.item)
        and not is_excepted(case, term)
        and not case.form.terms.is_overruled(term, case.line.item)
    }
  }

  // The shares are of the whole bill that the situation has, and not of some other amount.
  claim if result.verdict is :settled(:shares(split)) {
    result.bill == split.bill and split.shares.sum(share => share.units) == split.bill.units
  }

  claim case.line.item == :buyout
    or case.line.item.kind() == :duty
    or result.bill == case.line.figure

  offers = offers_for(case)
  Finding {
    line: case.line,
    bill: known_bill(case),
    causes: causes_of(case.line.item, case.situation.lines),
    offers,
    verdict: judge(offers),
    questions: questions_behind(case, offers),
  }
}

fn known_bill(case: Case) -> Amount? {
  if case.line.item.kind() == :duty { return none }
  case.bill() catch _ { return none }
}

fn questions_behind(case: Case, offers: [Offer]) -> List<Question> {
  standing = offers.filter(offer => not offer.is_overruled)
  if standing.is_empty() { return questions_about(case.line.item) }

  var found = Set<Question>()
  for offer in standing {
    if offer.term.question() is some(question) { found.add(question) }
    party = offer.term.party_for(case.line.item) else continue
    for question in case.relies_on(party) { found.add(question) }
  }

  Question.all.filter(question => found.has(question))
}

pub fn Finding.is_settled(self) -> Bool { @verdict is :settled(_) }

pub fn Finding.standing(self) -> List<Offer> { @offers.filter(offer => not offer.is_overruled) }

// The terms to set aside if the neighbors choose this offer. One that agrees with it can stay.
pub fn Finding.losers_to(self, winner: Offer) -> List<Term> {
  // Every other term that says something else is set aside, and one that was already stays so.
  claim every offer in @offers {
    if offer.term != winner.term and (offer.is_overruled or offer.reading != winner.reading) {
      result.has(offer.term)
    }
  }

  // The neighbors don't lose the term that they chose, or a standing one that says the same.
  claim every term in result {
    term != winner.term
      and @offers.any(
        offer => offer.term == term and (offer.is_overruled or offer.reading != winner.reading)
      )
  }

  @offers
    .filter(offer => offer.term != winner.term)
    .filter(offer => offer.is_overruled or offer.reading != winner.reading)
    .map(offer => offer.term)
}

// What would have to change for two terms to stop giving the same shares.
pub table Change | phrase: Str {
  miles          | "other miles"
  bill           | "another bill"
  both           | "other miles and another bill"
}

// Why the neighbors have to choose between sides that show the same amounts. It's empty if no two
// sides agree by luck.
pub fn Finding.hidden_differences(self) -> List<Change> {
  sides = @standing()
  Change.all.filter(
    change => sides.any(a => sides.any(b => parted_by(a.reading, b.reading) == change))
  )
}

fn parted_by(a: Reading, b: Reading) -> Change? {
  :assigns(:shares(a_split), a_formula) = a else return none
  :assigns(:shares(b_split), b_formula) = b else return none
  if a_split != b_split or a_formula == b_formula { return none }
  if a_formula?.goes_by_miles() != true and b_formula?.goes_by_miles() != true { return :bill }

  // No miles make a difference to a bill of nothing.
  if a_split.bill == 0 { :both } else { :miles }
}
