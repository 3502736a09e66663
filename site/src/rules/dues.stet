// What each kind of party is due to pay, stated apart from the formulas that work it out.
part of reading

// Whether an owner takes part in a split. Only one who has moved away may not.
pub spec fn Case.takes_part(self, person: Neighbor, circle: Circle) -> Bool {
  moving = @form.terms.choice_for(:moving)
  still_pays = moving == :moving_pays
    or (moving == :moving_standing and @line.item is :insurance | :premium_rise | :registration)

  person.seat != @situation.mover or circle == :everyone or (circle == :usual and still_pays)
}

// What an owner's share is in proportion to.
pub spec fn Case.stake(self, person: Neighbor, basis: Basis, circle: Circle) -> Int {
  owned_by_money = @form.terms.choice_for(:shares) == :shares_by_money
  if not @takes_part(person, circle) { return 0 }
  if basis == :by_miles { return person.details.monthly_miles else 0 }
  if basis == :equally or (basis == :by_share and not owned_by_money) { return 1 }
  person.details.paid_in?.units else 0
}

// A stake for each neighbor, and none for a guest.
pub spec fn Case.stakes(self, basis: Basis, circle: Circle) -> [Int] {
  @form.neighbors.all.map(person => @stake(person, basis, circle)) + [0]
}

// Whether each share is less than a cent from its exact fraction of the bill.
pub spec fn is_in_proportion(split: Split, stakes: [Int]) -> Bool {
  whole = stakes.sum()

  split.shares.size == stakes.size and every i in 0..stakes.size {
    -whole < split.shares[i].units * whole - split.bill.units * stakes[i] < whole
  }
}

pub spec fn Case.all_on(self, seat: Seat) -> [Int] {
  @form.neighbors.all.map(person => if person.seat == seat { 1 } else { 0 }) + [0]
}

// The driver is a guest if a guest ran up the bill, and the owners stand behind one who won't pay.
pub spec fn Case.driver_stakes(self) -> [Int] {
  if @line.item is not :guest_fuel | :guest_ticket | :guest_mess | :guest_dent {
    return @all_on(@situation.driver)
  }

  if @situation.story != :guest_wont_pay { return @form.neighbors.all.map(_ => 0) + [1] }
  if @form.terms.choice_for(:guest_unpaid) == :guest_unpaid_host {
    return @all_on(@situation.driver)
  }

  @stakes(:equally, :usual)
}

// Who a bill falls on, or the first $500 of it if that's all that the driver pays.
pub spec fn Case.first_stakes(self, party: Party) -> [Int] {
  match party {
    :split(basis, circle) => @stakes(basis, circle)
    :named(seat) => @all_on(seat)
    :borrower => @all_on(@situation.driver)
    :driver | :driver_first | :turns => @driver_stakes()
  }
}

// The exact fractions of a bill, over a common denominator.
pub spec fn Case.due(self, party: Party, cents: Int) -> [Int] {
  if party != :driver_first or cents <= 50_000 { return @first_stakes(party) }
  in_two_parts(@driver_stakes(), 50_000, @stakes(:equally, :usual), cents - 50_000)
}

pub spec fn in_two_parts(first: [Int], first_cents: Int, rest: [Int], rest_cents: Int) -> [Int] {
  range_list(0, first.size)
    .map(i => first[i] * first_cents * rest.sum() + rest[i] * rest_cents * first.sum())
}

// Everyone's share is less than a cent from what's due from them, so one who has no part pays 0.
pub proof fn each_pays_what_is_due(case: Case, party: Party) {
  claim if case.read(party) returns :assigns(:shares(split), _) {
    is_in_proportion(split, case.due(party, split.bill.units))
  }

  if case.line.item.kind != :duty { shares_are_due(case, party) }
}
