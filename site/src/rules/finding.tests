import ./form { Form, form_with }
import ./money { Usd }
import ./stories { Situation, cast }
import ./terms { Addition, answer }

fn first_finding(form: Form, situation: Situation) -> Finding {
  examine(Case { form, situation, line: situation.lines[0] })
}

fn settled_shares(finding: Finding) -> List<Usd> {
  if finding.verdict is :settled(:shares(split)) { split.shares } else { [] }
}

test "a cost that no answer covers is a gap, which leads to the questions that could cover it" {
  finding = first_finding(form_with([:fuel_driver]), cast(:wrong_fuel, 0, none))
  expect finding.verdict == :gap
  expect finding.questions == [:breakdown, :damage]
}

test "an answer that relies on a missing one leaves a gap, though another answer is complete" {
  form = form_with([:damage_equally, :guest_costs_host])
  finding = first_finding(form, cast(:dent_after_move, 0, 1))
  expect finding.verdict == :gap
  expect finding.questions == [:damage, :guest_costs, :moving]
}

test "two answers that come to the same shares don't contradict each other" {
  finding =
    first_finding(form_with([:damage_driver, :breakdown_driver]), cast(:wrong_fuel, 2, none))
  expect settled_shares(finding) == [0, 0, 640.10, 0, 0]
}

test "two answers that differ stay a contradiction until the neighbors choose" {
  var form = form_with([:damage_equally, :guests_banned, :guest_costs_host, :moving_stops])
  dent = cast(:dent_after_move, 0, 1)
  finding = copy first_finding(form, dent)
  expect finding.verdict == :contradiction
  expect finding.questions == [:damage, :guests, :guest_costs, :moving]

  expect finding.losers_to(finding.offers[2]) == [answer(:damage_equally)]
  form.rule(:guest_dent, answer(:guest_costs_host), finding.losers_to(finding.offers[2]))
  expect settled_shares(first_finding(form, dent)) == [875.50, 0, 0, 0, 0]

  form.rule(:guest_dent, answer(:damage_equally), finding.losers_to(finding.offers[0]))
  expect settled_shares(first_finding(form, dent)) == [291.84, 0, 291.83, 291.83, 0]
}

test "an added term fills a gap, and has no special rank over a later answer" {
  var form = form_with([])
  form.adopt(:addition(Addition { item: :scratch, party: :named(3) }))
  expect settled_shares(first_finding(form, cast(:scratch, 0, none))) == [0, 0, 0, 430.01, 0]
  form.adopt(answer(:unexplained_equally))
  expect first_finding(form, cast(:scratch, 0, none)).verdict == :contradiction
}
