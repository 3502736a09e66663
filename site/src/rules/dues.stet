// What each kind of party is due to pay, stated apart from the formulas that work it out.
part of reading

// Whether an owner takes part in a split. Only one who has moved away may not.
pub spec fn Case.takes_part(self, person: Neighbor, circle: Circle) -> Bool {
  moving = @form.terms.option_for(:moving)
  still_pays = moving == :moving_pays
    or (moving == :moving_standing and @line.item is :insurance | :premium_rise | :registration)

  person.seat != @situation.mover or circle == :everyone or (circle == :usual and still_pays)
}

// What an owner's share is in proportion to.
pub spec fn Case.stake(self, person: Neighbor, basis: Basis, circle: Circle) -> Int {
  owned_by_money = @form.terms.option_for(:shares) == :shares_by_money
  if not @takes_part(person, circle) { return 0 }
  if basis == :by_miles { return person.details.monthly_miles else 0 }
  if basis == :equally or (basis == :by_share and not owned_by_money) { return 1 }
  person.details.paid_in?.units else 0
}

// A stake for each neighbor, and none for a guest.
pub spec fn Case.stakes(self, basis: Basis, circle: Circle) -> [Int] {
  @form.neighbors.all.map(person => @stake(person, basis, circle)) + [0]
}

// Whether each share is less than a cent from its exact fraction of the bill.
pub spec fn is_in_proportion(split: Split, stakes: [Int]) -> Bool {
  whole = stakes.sum()

  split.shares.size == stakes.size and every i in 0..stakes.size {
    -whole < split.shares[i].units * whole - split.bill.units * stakes[i] < whole
  }
}

pub spec fn Case.all_on(self, seat: Seat) -> [Int] {
  @form.neighbors.all.map(person => if person.seat == seat { 1 } else { 0 }) + [0]
}

pub spec fn Case.has_line(self, item: Item) -> Bool {
  any line in @situation.lines { line.item == item }
}

// A guest runs up their own costs, and whatever comes of their crash.
pub spec fn Case.is_a_guests_bill(self) -> Bool {
  @line.item is :guest_fuel | :guest_ticket | :guest_mess | :guest_dent
    or (@line.item is :custom(custom) and custom.kind == :guest_cost)
    or (@line.item is :premium_rise | :tow | :breakdown and @has_line(:guest_dent))
}

pub spec fn Case.guest_refuses(self) -> Bool {
  @situation.story == :guest_wont_pay
    or (@situation.story is :custom(custom) and custom.guest_pays == false)
}

// The driver is a guest if a guest ran up the bill, and the owners stand behind one who won't pay.
pub spec fn Case.driver_stakes(self) -> [Int] {
  if not @is_a_guests_bill() { return @all_on(@situation.driver) }
  if not @guest_refuses() { return @form.neighbors.all.map(_ => 0) + [1] }
  if @form.terms.option_for(:guest_unpaid) == :guest_unpaid_host {
    return @all_on(@situation.driver)
  }

  @stakes(:equally, :usual)
}

// Who a bill falls on, or the first $500 of it if that's all that the driver pays.
pub spec fn Case.first_stakes(self, party: Party) -> [Int] {
  match party {
    :split(basis, circle) => @stakes(basis, circle)
    :named(seat) => @all_on(seat)
    :borrower => @all_on(@situation.driver)
    :driver | :driver_first | :turns => @driver_stakes()
  }
}

// The exact fractions of a bill, over a common denominator.
pub spec fn Case.due(self, party: Party, cents: Int) -> [Int] {
  if party != :driver_first or cents <= 50_000 { return @first_stakes(party) }
  in_two_parts(@driver_stakes(), 50_000, @stakes(:equally, :usual), cents - 50_000)
}

pub spec fn in_two_parts(first: [Int], first_cents: Int, rest: [Int], rest_cents: Int) -> [Int] {
  range_list(0, first.size)
    .map(i => first[i] * first_cents * rest.sum() + rest[i] * rest_cents * first.sum())
}

// Everyone's share is less than a cent from what's due from them, so one who has no part pays 0.
pub proof fn each_pays_what_is_due(case: Case, party: Party) {
  claim if case.read(party) returns :assigns(:shares(split), _) {
    is_in_proportion(split, case.due(party, split.bill.units))
  }

  if case.line.item.kind() != :duty { shares_are_due(case, party) }
}

// A buyout is a refund of what the leaver put in, or else their share of the car to within a cent.
pub proof fn the_leaver_gets_the_agreed_price(case: Case, party: Party, position: Int) {
  require case.line.item == :buyout and 0 <= position < case.form.neighbors.all.size
  require case.form.neighbors.all[position].seat == case.situation.mover

  spec price = case.form.terms.option_for(:price)
  spec owned = case.stakes(:by_share, :everyone)
  claim if case.read(party) returns :assigns(:shares(split), _) {
    if price == :price_refund {
      case.form.neighbors.all[position].details.paid_in?.units == split.bill.units
    } else {
      price == :price_market
        and -owned.sum()
          < split.bill.units * owned.sum() - case.line.figure.units * owned[position]
          < owned.sum()
    }
  }

  weights_are_the_stakes(case, :by_share, :everyone)
}

// A job goes to the one whom its term names. If they've moved, that's up to the answer about jobs.
pub proof fn each_job_has_its_doer(case: Case, party: Party) {
  require case.line.item.kind() == :duty

  claim if case.read(party) returns :assigns(assignment, _) {
    match party {
      :borrower => assignment == :job(case.situation.driver)
      :named(seat) if seat != case.situation.mover => assignment == :job(seat)
      :named(seat) if case.form.terms.option_for(:handover) == :handover_keeps =>
        assignment == :job(seat)
      else => assignment == :turns
    }
  }
}

// A bill is never left with a guest who didn't run it up, or who won't pay. Their share is the
// last.
pub proof fn no_other_guest_is_charged(case: Case, party: Party) {
  require not case.is_a_guests_bill() or case.guest_refuses()

  spec guest = case.form.neighbors.all.size
  claim if case.read(party) returns :assigns(:shares(split), _) {
    split.shares.size == guest + 1 and split.shares[guest] == 0
  }

  each_pays_what_is_due(case, party)
}

// Where whoever was driving pays, no owner is charged a cent for a guest who drove and will pay.
pub proof fn no_owner_pays_for_a_guest_who_will(case: Case, position: Int) {
  require case.is_a_guests_bill() and not case.guest_refuses()
  require 0 <= position < case.form.neighbors.all.size

  claim if case.read(:driver) returns :assigns(:shares(split), _) { split.shares[position] == 0 }

  each_pays_what_is_due(case, :driver)
}

// An owner who was told that they'd stop paying is charged only by a term that names them, or that
// says that they're included.
pub proof fn a_mover_who_stopped_pays_nothing(case: Case, party: Party, position: Int) {
  require case.form.terms.option_for(:moving) == :moving_stops
  require 0 <= position < case.form.neighbors.all.size
  require case.form.neighbors.all[position].seat == case.situation.mover
  require party is not :split(_, :everyone)
    and party != :named(case.form.neighbors.all[position].seat)

  claim if case.read(party) returns :assigns(:shares(split), _) { split.shares[position] == 0 }

  each_pays_what_is_due(case, party)
  if case.read(party) returns :assigns(:shares(split), _) {
    prove case.stakes(:equally, :usual)[position] == 0 and case.driver_stakes()[position] == 0
    prove case.due(party, split.bill.units)[position] == 0
  }
}

// A split never rests on an answer or a figure that wasn't given, and no question that has been
// answered is asked for.
pub proof fn nothing_is_guessed(case: Case, party: Party) {
  spec terms = case.form.terms
  spec people = case.form.neighbors.all

  claim if case.read(party) returns :assigns(:shares(_), _) and party is :split(basis, circle) {
    (basis != :by_share or terms.option_for(:shares) is not none)
      and (circle != :usual
        or case.situation.mover is none
        or terms.option_for(:moving) is not none)
      and every person in people {
        if case.takes_part(person, circle) {
          match basis {
            :by_miles => person.details.monthly_miles is not none
            :by_share if terms.option_for(:shares) == :shares_equal => true
            :by_share | :by_money => person.details.paid_in is not none
            :equally => true
          }
        }
      }
  }

  claim if case.read(party) returns :needs(:answers(questions)) {
    not questions.is_empty() and questions.all(question => terms.option_for(question) is none)
  }
}

// Nor is a guest's debt, a mover's part in what's left of a bill, a mover's job or a leaver's share
// of the car ever decided by default.
pub proof fn nothing_falls_to_a_default(case: Case, party: Party) {
  spec terms = case.form.terms
  spec is_unpaid =
    case.is_a_guests_bill() and case.guest_refuses() and party is :driver | :driver_first
  spec owners_pay_the_rest =
    party == :driver_first or (is_unpaid and terms.option_for(:guest_unpaid) != :guest_unpaid_host)
  spec is_movers_job =
    case.line.item.kind() == :duty and party is :named(seat) and case.situation.mover == seat
  spec is_priced_by_share = case.line.item == :buyout and terms.option_for(:price) != :price_refund

  claim if case.read(party) returns :assigns(_, _) {
    (not is_unpaid or terms.option_for(:guest_unpaid) is not none)
      and (not owners_pay_the_rest
        or case.situation.mover is none
        or terms.option_for(:moving) is not none)
      and (not is_movers_job or terms.option_for(:handover) is not none)
      and (not is_priced_by_share or terms.option_for(:shares) is not none)
  }
}
