// The steps behind `corrections_change_no_reading`, in reading.stet.
part of reading

proof fn corrections_change_no_answer(
  before: Form,
  after: Form,
  correction: Correction,
  question: Question,
) {
  require after.is_corrected_from(before, correction)

  claim after.terms.option_for(question) == before.terms.option_for(question)
}

pub proof fn corrections_keep_the_forms_line(
  before: Case,
  after: Case,
  correction: Correction,
  item: Item,
) {
  require is_corrected_case(before, after, correction) and item is not :custom(_)

  claim after.has_line(item) == before.has_line(item)

  prove after.situation.lines.size == before.situation.lines.size
}

// Whether the cases have in common all that a reading goes by.
spec fn are_alike(case: Case, other: Case) -> Bool {
  (item, other_item) = (case.line.item, other.line.item)

  identical(case.form.neighbors, other.form.neighbors)
    and (every question: Question {
      case.form.terms.option_for(question) == other.form.terms.option_for(question)
    })
    and case.situation.driver == other.situation.driver
    and case.situation.mover == other.situation.mover
    and case.situation.story.guest_refuses() == other.situation.story.guest_refuses()
    and case.line.figure == other.line.figure
    and item.kind() == other_item.kind()
    and case.is_driver_a_guest() == other.is_driver_a_guest()
    and item.is_standing_cost() == other_item.is_standing_cost()
    and (item == :buyout) == (other_item == :buyout)
}

proof fn alike_cases_read_alike(case: Case, other: Case, party: Party) {
  require are_alike(case, other)

  claim if case.read(party) returns here and other.read(party) returns there { here == there }

  prove case.is_left_unpaid(party) == other.is_left_unpaid(party)
  prove case.uses_usual_circle(party) == other.uses_usual_circle(party)
  prove case.relies_on(party) == other.relies_on(party)

  filter_same(
    case.relies_on(party),
    question => case.form.terms.option_for(question) is none,
    question => other.form.terms.option_for(question) is none,
  )
  prove if case.doer(party) returns here and other.doer(party) returns there { here == there }

  alike_cases_share_alike(case, other, party)
}

proof fn alike_cases_share_alike(case: Case, other: Case, party: Party) {
  require are_alike(case, other)

  claim if case.share_out(party) returns here and other.share_out(party) returns there {
    here == there
  }

  claim if case.share_out(party) fails _ { not (other.share_out(party) returns _) }
  claim if other.share_out(party) fails _ { not (case.share_out(party) returns _) }
  claim if case.share_out(party) fails here and other.share_out(party) fails there { here == there }

  alike_cases_have_one_formula(case, other, party)
  alike_cases_have_one_bill(case, other)
}

proof fn alike_cases_have_one_formula(case: Case, other: Case, party: Party) {
  require are_alike(case, other)

  claim if case.formula_for(party) returns here and other.formula_for(party) returns there {
    here == there
  }
}

proof fn alike_cases_have_one_bill(case: Case, other: Case) {
  require are_alike(case, other)

  claim if case.bill() returns here and other.bill() returns there { here == there }
}
