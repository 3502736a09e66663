import ./by_hand { background_questions, every_background, with_and_without_a_mover }
import ./custom { story_with }
import ./form { Form, adding, even_form_with, form_with, with_sample_items }
import ./glossary { every_term }
import ./money { Usd }
import ./options { options_for }
import ./stories { Situation, cast }
import ./terms { Addition, answer }

fn first_finding(form: Form, situation: Situation) -> Finding {
  examine(Case { form, situation, line: situation.lines[0] })
}

fn settled_shares(finding: Finding) -> List<Usd> {
  if finding.verdict is :settled(:shares(split)) { split.shares } else { [] }
}

fn offered_shares(finding: Finding) -> List<List<Usd>> {
  finding.offers.filter_map(offer => if offer.reading is :assigns(:shares(split), _) {
    split.shares
  } else {
    none
  })
}

test "a cost that no answer covers is a gap, which leads to the questions that could cover it" {
  finding = first_finding(form_with([:fuel_driver]), cast(:wrong_fuel, 0, none))
  expect finding.verdict == :gap
  expect finding.questions == [:breakdown, :damage]
}

test "an answer that relies on a missing one leaves a gap, though another answer is complete" {
  form = form_with([:damage_equally, :guest_costs_host])
  finding = first_finding(form, cast(:dent_after_move, 0, 1))
  expect finding.verdict == :gap
  expect finding.questions == [:damage, :guest_costs, :moving]
}

test "two answers that come to the same shares don't contradict each other" {
  finding =
    first_finding(form_with([:damage_driver, :breakdown_driver]), cast(:wrong_fuel, 2, none))
  expect settled_shares(finding) == [0, 0, 640.10, 0, 0]
}

test "two answers that differ stay a contradiction until the neighbors choose" {
  var form = form_with([:damage_equally, :guests_banned, :guest_costs_host, :moving_stops])
  dent = cast(:dent_after_move, 0, 1)
  finding = copy first_finding(form, dent)
  expect finding.verdict == :contradiction
  expect finding.questions == [:damage, :guests, :guest_costs, :moving]

  expect finding.losers_to(finding.offers[2]) == [answer(:damage_equally)]
  form.rule(:guest_dent, answer(:guest_costs_host), finding.losers_to(finding.offers[2]))
  expect settled_shares(first_finding(form, dent)) == [875.50, 0, 0, 0, 0]

  form.rule(:guest_dent, answer(:damage_equally), finding.losers_to(finding.offers[0]))
  expect settled_shares(first_finding(form, dent)) == [291.84, 0, 291.83, 291.83, 0]
}

test "an added term fills a gap, and has no special rank over a later answer" {
  var form = form_with([])
  form.adopt(:addition(Addition { item: :scratch, party: :named(3) }))
  expect settled_shares(first_finding(form, cast(:scratch, 0, none))) == [0, 0, 0, 430.01, 0]
  form.adopt(answer(:unexplained_equally))
  expect first_finding(form, cast(:scratch, 0, none)).verdict == :contradiction
}

test "equal guesses at the miles don't make a split by miles agree with an equal one" {
  var form = even_form_with([:fuel_by_miles, :guest_costs_equally])
  (weekend, quarters) = (cast(:guest_weekend, 0, none), [Usd(10.30), 10.30, 10.29, 10.29, 0])
  finding = copy first_finding(form, weekend)
  expect finding.verdict == :contradiction and finding.questions == [:fuel, :guest_costs]
  expect offered_shares(finding).all(shares => shares == quarters)
  expect settled_shares(first_finding(form, cast(:road_trip, 0, none)))
    == [14.60, 14.59, 14.59, 14.59, 0]

  form.rule(:guest_fuel, answer(:guest_costs_equally), finding.losers_to(finding.offers[1]))
  expect settled_shares(first_finding(form, weekend)) == quarters
  for seat, miles in [150, 420, 260, 90] {
    form.change_neighbor(seat, details => details.monthly_miles = miles)
  }

  expect settled_shares(first_finding(form, weekend)) == quarters
}

test "miles that happen to follow the money don't make the two splits agree" {
  var form = even_form_with([:shares_by_money, :upkeep_by_share, :moving_pays, :old_wear_everyone])
  for seat, miles in [400, 300, 300, 200] {
    form.change_neighbor(seat, details => details.monthly_miles = miles)
  }

  finding = first_finding(form, cast(:worn_out_after_move, 0, 3))
  expect finding.verdict == :contradiction
  expect offered_shares(finding).all(shares => shares == [958.45, 718.83, 718.83, 479.22, 0])
}

test "a small bill doesn't make a limit on what the driver pays agree with no limit" {
  var form = even_form_with([])
  form.adopt(:addition(Addition { item: :tow, party: :driver_first }))
  form.adopt(answer(:breakdown_driver))
  situation = cast(:breakdown, 1, none)
  finding = copy examine(Case { form, situation, line: situation.lines[1] })
  expect finding.verdict == :contradiction
  expect offered_shares(finding).all(shares => shares == [0, 385, 0, 0, 0])

  winner = finding.offers[each(0, 1)]
  form.rule(:tow, winner.term, finding.losers_to(winner))
  expect settled_shares(examine(Case { form, situation, line: situation.lines[1] }))
    == [0, 385, 0, 0, 0]
}

test "terms that give the same shares because of the money put in agree" {
  var form = even_form_with([:shares_by_money, :upkeep_by_share, :moving_stops, :old_wear_stayers])
  for seat in 0..4 {
    form.change_neighbor(seat, details => details.paid_in = 4500)
  }

  expect settled_shares(first_finding(form, cast(:worn_out_after_move, 0, 1)))
    == [958.45, 0, 958.44, 958.44, 0]
}

test "two splits by miles among the same people agree" {
  form = even_form_with([:upkeep_by_miles, :moving_pays, :old_wear_everyone])
  expect settled_shares(first_finding(form, cast(:worn_out_after_move, 0, 1)))
    == [718.84, 718.83, 718.83, 718.83, 0]
}

test "any splits agree if only one neighbor is left to pay, though blank miles are still asked for" {
  var form = even_form_with([:upkeep_by_miles, :moving_stops, :old_wear_stayers])
  for seat in 2..4 { form.remove_neighbor(seat) }
  transmission = cast(:worn_out_after_move, 0, 1)
  expect settled_shares(first_finding(form, transmission)) == [2875.33, 0, 0]
  form.change_neighbor(0, details => details.monthly_miles = none)
  expect first_finding(form, transmission).verdict == :gap
}

test "a refund is no made-up bill, so splits of it that come to the same cents agree" {
  var form = even_form_with([:shares_by_money, :price_refund, :buyers_equally])
  form.adopt(:addition(Addition { item: :buyout, party: :split(:by_share, :stayers) }))
  form.change_neighbor(0, details => details.paid_in = 4500.01)
  leaving = cast(:buyout, 0, 3)
  expect settled_shares(first_finding(form, leaving)) == [1000, 1000, 1000, 0, 0]
  form.adopt(answer(:price_market))
  expect first_finding(form, leaving).verdict == :contradiction
}

test "there's nothing to choose about buying out someone who put nothing in" {
  var form = even_form_with([:shares_by_money, each(:price_refund, :price_market), :buyers_equally])
  form.adopt(:addition(Addition { item: :buyout, party: :split(:by_miles, :stayers) }))
  form.change_neighbor(3, details => details.paid_in = 0)
  expect settled_shares(first_finding(form, cast(:buyout, 0, 3))) == [0, 0, 0, 0, 0]
}

fn check_links(form: Form, term: Term, situation: Situation, line: Line) {
  finding = examine(Case { form, situation, line })
  var linked = List<Question>()
  if term.question() is some(question) { linked.push(question) }
  for question in background_questions {
    var other = copy form
    var matters = false
    for option in options_for(question) {
      other.adopt(answer(option))
      if examine(Case { form: other, situation, line }).verdict != finding.verdict {
        matters = true
      }
    }

    other.withdraw(:answer(other.terms.answer_to(question) else panic("it was just answered")))
    unanswered = examine(Case { form: other, situation, line })
    expect (term, question, unanswered.verdict)
      == (term, question, if matters { :gap } else { finding.verdict })
    expect unanswered.questions.has(question) == matters
    if matters { linked.push(question) }
  }

  expect (term, finding.questions) == (term, linked.sorted_by(question => Int(question)))
}

test "a question is linked, and leaves a gap if it's unanswered, just when its answer matters" {
  background = with_sample_items(form_with(each(every_background())))
  situations = with_and_without_a_mover()
  for term in every_term() {
    var form = copy background
    form.adopt(term)
    for situation in situations {
      for line in situation.lines {
        // This bill is over a driver's limit, so that the rest of it matters too.
        if term.speaks_to(line.item) {
          check_links(form, term, situation, Line { ..line, figure: 2875.33 })
        }
      }
    }
  }
}

test "an added term settles a tow after a mistake, unless it was set aside for every tow" {
  var form = form_with([:breakdown_by_miles])
  (by_miles, added) = (answer(:breakdown_by_miles), adding(:tow, :named(1)))
  form.adopt(added)
  diesel = cast(:custom(story_with([:tow, :misfuel])), 0, none)
  expect settled_shares(first_finding(form, diesel)) == [0, 100, 0, 0, 0]
  form.rule(:tow, added, [by_miles])
  expect settled_shares(first_finding(form, diesel)) == [0, 100, 0, 0, 0]

  form.rule(:tow, by_miles, [added])
  finding = first_finding(form, diesel)
  expect finding.verdict == :gap and finding.questions == [:breakdown]
}
