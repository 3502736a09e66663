// What one term comes to in one situation: who pays how much, or who does the job.
import ./form { Form }
import ./items { Basis, Circle, Item, Party, Seat, driver_first_dollars }
import ./money { Amount, Split, divide }
import ./neighbors { Neighbor }
import ./questions { Question }
import ./stories { Line, Situation }

// A split has a share for each neighbor, in their order on the form, and then one for a guest.
pub type Assignment = shares(Split) | job(Seat) | turns

// Why a term can't be worked out yet. `figures` means that the numbers that the basis goes by are
// blank, or are all zero.
pub type Need = answers(List<Question>) | figures(Basis)

pub type Reading = assigns(Assignment) | needs(Need)

// One line of a situation, with all that's needed to work it out.
pub data Case { form: read Form, situation: read Situation, line: Line }

// Works out what giving the line to this party means. A missing answer is never guessed at.
pub fn Case.read(self, party: Party) -> Reading {
  // A bill is never left with a guest who didn't cause it, or who won't pay. And an owner who was
  // told that they'd stop paying when they moved has no part in the usual splits.
  claim if result is :assigns(:shares(split)) {
    @spares_the_absent(party, split.shares.map(share => share.units))
  }

  unanswered = @relies_on(party).filter(question => @form.terms.choice_for(question) is none)
  if not unanswered.is_empty() { return :needs(:answers(unanswered)) }
  if @line.item.kind == :duty { return :assigns(@doer(party)) }
  split = @split(party) catch need { return :needs(need) }
  :assigns(:shares(split))
}

// Whether some shares, or weights, leave out those who mustn't be charged.
spec fn Case.spares_the_absent(self, party: Party, parts: [Int]) -> Bool {
  people = @form.neighbors.all
  guest_may_pay = @line.item.is_caused_by_guest() and @situation.story != :guest_wont_pay
  mover_is_out = party is :split(_, :usual) and @form.terms.choice_for(:moving) == :moving_stops

  parts.size == people.size + 1
    and (guest_may_pay or parts[people.size] == 0)
    and every i in 0..people.size {
      not mover_is_out or people[i].seat != @situation.mover or parts[i] == 0
    }
}

// The other questions whose answers decide what this party means here.
pub fn Case.relies_on(self, party: Party) -> List<Question> {
  Question.all.filter(question => match question {
    :shares => party is :split(:by_share, _) or @is_at_market_price()
    :guest_unpaid => @is_left_unpaid(party)
    :moving => @situation.mover is not none and @uses_usual_circle(party)
    :handover => @line.item.kind == :duty and @names_mover(party)
    :price => @line.item == :buyout
    else => false
  })
}

fn Case.is_at_market_price(self) -> Bool {
  @line.item == :buyout and @form.terms.choice_for(:price) == :price_market
}

fn Case.is_left_unpaid(self, party: Party) -> Bool {
  @situation.story == :guest_wont_pay and party is :driver | :driver_first
}

fn Case.uses_usual_circle(self, party: Party) -> Bool {
  if party is :split(_, :usual) | :driver_first { return true }
  @is_left_unpaid(party) and @form.terms.choice_for(:guest_unpaid) == :guest_unpaid_equally
}

fn Case.names_mover(self, party: Party) -> Bool {
  party is :named(seat) and @situation.mover == seat
}

fn Case.doer(self, party: Party) -> Assignment {
  match party {
    :named(_) if @names_mover(party) and @form.terms.choice_for(:handover) == :handover_turns =>
      :turns
    :named(seat) => :job(seat)
    :borrower => :job(@situation.driver)
    :turns => :turns
    else => panic("this party doesn't suit a duty")
  }
}

// The amount to divide. A buyout's depends on the answer about price.
pub fn Case.bill(self) -> Amount {
  if @line.item != :buyout { return @line.figure }
  position = @form.neighbors.all.find_where(neighbor => neighbor.seat == @situation.mover)
    else panic("a buyout has a mover")
  match @form.terms.choice_for(:price) else fail Need.answers([:price]) {
    :price_market => {
      parts =
        divide(@line.figure, @weights_by(:by_share, :everyone)) else panic("someone owns the car")
      parts.shares[position]
    }
    else => @form.neighbors.all[position].details.paid_in else fail Need.figures(:by_money)
  }
}

fn Case.split(self, party: Party) -> Split {
  claim if succeeds {
    @spares_the_absent(party, result.shares.map(share => share.units))
  }

  bill = @bill()
  divide(bill, @weights_for(party, bill)) else panic("every party has someone who pays")
}

fn Case.weights_for(self, party: Party, bill: Amount) -> List<Int> {
  claim if succeeds { @spares_the_absent(party, result) }

  match party {
    :split(basis, circle) => @weights_by(basis, circle)
    :driver => @for_driver()
    :driver_first => {
      first = driver_first_dollars * 100
      if bill.units <= first { return @for_driver() }
      blend(@for_driver(), first, @weights_by(:equally, :usual), bill.units - first)
    }
    :borrower => @alone(@situation.driver)
    :named(seat) => @alone(seat)
    :turns => panic("nobody takes turns at a cost")
  }
}

// Weights under which `a` divides one part of a bill, and `b` divides the other.
fn blend(a: [Int], a_part: Int, b: [Int], b_part: Int) -> List<Int> {
  List.filled_by(a.size, i => a[i] * a_part * b.sum() + b[i] * b_part * a.sum())
}

fn Case.alone(self, seat: Seat) -> List<Int> {
  @form.neighbors.all.map(neighbor => if neighbor.seat == seat { 1 } else { 0 }) + [0]
}

// The driver, or whoever stands behind a guest who won't pay.
fn Case.for_driver(self) -> List<Int> {
  if not @line.item.is_caused_by_guest() { return @alone(@situation.driver) }
  if not @is_left_unpaid(:driver) { return List.filled(@form.neighbors.all.size, 0) + [1] }
  match @form.terms.choice_for(:guest_unpaid) {
    some(:guest_unpaid_host) => @alone(@situation.driver)
    else => @weights_by(:equally, :usual)
  }
}

fn Case.weights_by(self, basis: Basis, circle: Circle) -> List<Int> {
  claim if succeeds {
    @spares_the_absent(:split(basis, circle), result) and result.last() == 0
  }

  measure = @measure_for(basis)
  absent = if @includes_mover(circle) { none } else { @situation.mover }
  weights = @form.neighbors.all.map(neighbor => if neighbor.seat == absent {
    0
  } else {
    weight_of(neighbor, measure)
  })

  if weights.sum() == 0 { fail Need.figures(measure) }
  weights + [0]
}

// Ownership shares are themselves either equal, or by money.
fn Case.measure_for(self, basis: Basis) -> Basis {
  if basis != :by_share { return basis }
  match @form.terms.choice_for(:shares) else fail Need.answers([:shares]) {
    :shares_equal => :equally
    else => :by_money
  }
}

fn weight_of(neighbor: Neighbor, measure: Basis) -> Int {
  match measure {
    :by_miles => neighbor.details.monthly_miles else fail Need.figures(measure)
    :by_money => (neighbor.details.paid_in else fail Need.figures(measure)).units
    else => 1
  }
}

fn Case.includes_mover(self, circle: Circle) -> Bool {
  match (circle, @form.terms.choice_for(:moving)) {
    (:everyone, _) | (:usual, some(:moving_pays)) => true
    (:usual, some(:moving_standing)) => @line.item.is_standing_cost()
    else => false
  }
}
