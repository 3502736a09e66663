// What one term comes to in one situation: who pays how much, or who does the job. The
// claims about that are in dues.stet, and a helper is `internal` only so that lemmas/ can name it.
import ./causes { guest_was_driving }
import ./form { Form }
import ./items { Basis, Circle, Item, Party, Seat, driver_first_dollars }
import ./money { Amount, Split, divide }
import ./neighbors { Neighbor }
import ./questions { Question }
import ./stories { Line, Situation }

part dues
part lemmas/dues

// A split has a share for each neighbor, in their order on the form, and then one for a guest.
pub type Assignment = shares(Split) | job(Seat) | turns

// Why a term can't be worked out yet. `figures` means that the numbers that the basis goes by are
// blank, or are all zero.
pub type Need = answers(List<Question>) | figures(Basis)

// How money is shared out, with no guess in it. Ratios that always give the same shares are equal,
// since fixed weights are in lowest terms, and `by_miles` always has two or more payers.
pub type Ratio = fixed(List<Int>) | by_miles(absent: Seat?)

// `first` shares out a bill up to the driver's limit, and `rest` whatever is above that.
pub data Formula { first: Ratio, rest: Ratio }

pub fn Formula.goes_by_miles(self) -> Bool { @first is :by_miles(_) or @rest is :by_miles(_) }

// The assignment comes from the miles and the bill as entered. Those are guesses, so a reading also
// has the formula behind it, unless no guess could change it. Terms agree if their readings are
// equal.
pub type Reading = assigns(Assignment, Formula?) | needs(Need)

// One line of a situation, with all that's needed to work it out.
pub data Case { form: read Form, situation: read Situation, line: Line }

// Works out what giving the line to this party means. A missing answer is never guessed at.
pub fn Case.read(self, party: Party) -> Reading {
  unanswered = @relies_on(party).filter(question => @form.terms.option_for(question) is none)
  if not unanswered.is_empty() { return :needs(:answers(unanswered)) }
  if @line.item.kind() == :duty { return :assigns(@doer(party), none) }
  @share_out(party) catch need { :needs(need) }
}

// The other questions whose answers decide what this party means here.
pub fn Case.relies_on(self, party: Party) -> List<Question> {
  var questions = List<Question>()
  if party is :split(:by_share, _) or @is_at_market_price() { questions.push(:shares) }
  if @is_left_unpaid(party) { questions.push(:guest_unpaid) }
  if @situation.mover is not none and @uses_usual_circle(party) { questions.push(:moving) }
  if @line.item.kind() == :duty and @names_mover(party) { questions.push(:handover) }
  if @line.item == :buyout { questions.push(:price) }
  questions
}

fn Case.is_at_market_price(self) -> Bool {
  @line.item == :buyout and @form.terms.option_for(:price) == :price_market
}

internal fn Case.is_driver_a_guest(self) -> Bool {
  claim result == @is_a_guests_bill()

  guest_was_driving(@line.item, @situation.lines)
}

internal fn Case.is_left_unpaid(self, party: Party) -> Bool {
  @situation.story.guest_refuses() and @is_driver_a_guest() and party is :driver | :driver_first
}

internal fn Case.uses_usual_circle(self, party: Party) -> Bool {
  if party is :split(_, :usual) | :driver_first { return true }
  @is_left_unpaid(party) and @form.terms.option_for(:guest_unpaid) == :guest_unpaid_equally
}

fn Case.names_mover(self, party: Party) -> Bool {
  party is :named(seat) and @situation.mover == seat
}

fn Case.doer(self, party: Party) -> Assignment {
  match party {
    :named(_) if @names_mover(party) and @form.terms.option_for(:handover) == :handover_turns =>
      :turns
    :named(seat) => :job(seat)
    :borrower => :job(@situation.driver)
    :turns => :turns
    else => panic("this party doesn't suit a duty")
  }
}

// The amount to divide. A buyout's depends on the answer about price.
pub fn Case.bill(self) -> Amount {
  if @line.item != :buyout { return @line.figure }
  position = @leaver()
  match @form.terms.option_for(:price) else fail Need.answers([:price]) {
    :price_market => {
      parts = divide(@line.figure, @ownership()) else panic("someone owns the car")
      parts.shares[position]
    }
    else => @form.neighbors.all[position].details.paid_in else fail Need.figures(:by_money)
  }
}

fn Case.leaver(self) -> Int {
  @form.neighbors.all.find_where(neighbor => neighbor.seat == @situation.mover)
    else panic("a buyout has a mover")
}

// Every bill is made up, except a buyout's if it's a refund, or the leaver owns none of the car.
internal fn Case.is_bill_a_fact(self) -> Bool {
  if @line.item != :buyout { return false }
  not @is_at_market_price() or @ownership()[@leaver()] == 0
}

internal fn Case.share_out(self, party: Party) -> Reading {
  bill = @bill()
  formula = @formula_for(party)
  split = divide(bill, @weights_for(formula, bill)) else panic("every party has someone who pays")
  can_vary = not @is_bill_a_fact() or (bill > 0 and formula.goes_by_miles())
  :assigns(:shares(split), if can_vary { formula } else { none })
}

internal fn Case.formula_for(self, party: Party) -> Formula {
  first = match party {
    :split(basis, circle) => @ratio_by(basis, circle)
    :driver | :driver_first => @for_driver()
    :borrower => @alone(@situation.driver)
    :named(seat) => @alone(seat)
    :turns => panic("nobody takes turns at a cost")
  }

  Formula { first, rest: if party == :driver_first { @ratio_by(:equally, :usual) } else { first } }
}

fn Case.weights_for(self, formula: Formula, bill: Amount) -> List<Int> {
  (first, limit) = (@weights_in(formula.first), driver_first_dollars * 100)
  if formula.rest == formula.first or bill.units <= limit { return first }
  blend(first, limit, @weights_in(formula.rest), bill.units - limit)
}

fn Case.weights_in(self, ratio: Ratio) -> List<Int> {
  match ratio {
    :fixed(weights) => weights
    :by_miles(absent) => @weigh(:by_miles, absent)
  }
}

// Weights under which `a` divides one part of a bill, and `b` divides the other.
fn blend(a: [Int], a_part: Int, b: [Int], b_part: Int) -> List<Int> {
  List.filled_by(a.size, i => a[i] * a_part * b.sum() + b[i] * b_part * a.sum())
}

fn Case.alone(self, seat: Seat) -> Ratio {
  :fixed(@form.neighbors.all.map(neighbor => if neighbor.seat == seat { 1 } else { 0 }) + [0])
}

// The driver, or whoever stands behind a guest who won't pay.
fn Case.for_driver(self) -> Ratio {
  if not @is_driver_a_guest() { return @alone(@situation.driver) }
  if not @is_left_unpaid(:driver) {
    return :fixed(List.filled(@form.neighbors.all.size, 0) + [1])
  }

  match @form.terms.option_for(:guest_unpaid) {
    some(:guest_unpaid_host) => @alone(@situation.driver)
    else => @ratio_by(:equally, :usual)
  }
}

internal fn Case.ratio_by(self, basis: Basis, circle: Circle) -> Ratio {
  (measure, absent) = (@measure_for(basis), @absent_from(circle))
  weights = @weigh(measure, absent)
  if measure != :by_miles { return :fixed(in_lowest_terms(weights)) }

  // Someone who's left to pay alone pays it all, however far they drive.
  payers = @form.neighbors.all.filter(neighbor => neighbor.seat != absent)
  if payers is [only] { @alone(only.seat) } else { :by_miles(absent) }
}

fn in_lowest_terms(weights: [Int]) -> List<Int> {
  divisor = common_divisor(weights)
  weights.map(weight => weight / divisor)
}

fn common_divisor(weights: [Int]) -> Int {
  claim weights.all(weight => divides(result, weight))

  var divisor = 0
  for weight in weights { divisor = divisor.gcd(weight) }

  divisor
}

fn Case.ownership(self) -> List<Int> { @weigh(@measure_for(:by_share), none) }

internal fn Case.weigh(self, measure: Basis, absent: Seat?) -> List<Int> {
  weights = @form.neighbors.all.map(neighbor => if neighbor.seat == absent {
    0
  } else {
    weight_of(neighbor, measure)
  })

  if weights.sum() == 0 { fail Need.figures(measure) }
  weights + [0]
}

// Ownership shares are themselves either equal, or by money.
fn Case.measure_for(self, basis: Basis) -> Basis {
  if basis != :by_share { return basis }
  match @form.terms.option_for(:shares) else fail Need.answers([:shares]) {
    :shares_equal => :equally
    else => :by_money
  }
}

fn weight_of(neighbor: Neighbor, measure: Basis) -> Int {
  match measure {
    :by_miles => neighbor.details.monthly_miles else fail Need.figures(measure)
    :by_money => (neighbor.details.paid_in else fail Need.figures(measure)).units
    else => 1
  }
}

fn Case.absent_from(self, circle: Circle) -> Seat? {
  if @includes_mover(circle) { none } else { @situation.mover }
}

fn Case.includes_mover(self, circle: Circle) -> Bool {
  match (circle, @form.terms.option_for(:moving)) {
    (:everyone, _) | (:usual, some(:moving_pays)) => true
    (:usual, some(:moving_standing)) => @line.item.is_standing_cost()
    else => false
  }
}
