import ../golden/old_files {
  deductible_file, early_file, kept_file, named_file, named_text, overlaps_file, ready_file,
  ready_text,
}
import ./custom { story_with }
import ./document { draw_up }
import ./example { example_form }
import ./form { adding, form_with, fullest_form, ready_form, with_sample_items }
import ./items { tolls }
import ./terms { answer }
import ./trial { Step, after, finished, run }

test "a form comes back from its link as it was" (steps: List<Step>, car: Text) {
  var form = after(steps)
  form.car = car
  expect from_code(to_code(form)) == form
}

test "rulings and added terms come back too" {
  form = finished(example_form())
  expect from_code(to_code(form)) == form
}

test "a link that's been cut short isn't read" {
  code = to_code(example_form())
  for size in 0..code.size by 7 { expect from_code(code.first_bytes(size)) is none }
}

test "a file that breaks a rule isn't read" {
  file = to_file(example_form())
  doctored = [(`"keeper":1`, `"keeper":5`), (`"seat":3`, `"seat":0`), ("6000.00", "-6000.00")]
  for (was, now) in doctored {
    expect file.contains(was) and from_file(file.replace(was, now)) is none
  }
}

test "a file is read up to the largest size, and no further" {
  largest = to_file(example_form()).pad_end(500_000)
  expect from_file(largest) == example_form() and from_file("{largest} ") is none
}

test "a file isn't read if one of its choices has a term that doesn't cover that cost" {
  var form = form_with([:shares_equal, :fuel_driver, :guest_costs_equally])
  form.rule(:guest_fuel, answer(:guest_costs_equally), [answer(:fuel_driver)])
  file = to_file(form)
  expect from_file(file) == form

  (was, now) = each(
    (
      `"winner":{"answer":{"choice":"guest_costs_equally"`,
      `"winner":{"answer":{"choice":"shares_equal"`,
    ),
    (`"loser":{"answer":{"choice":"fuel_driver"`, `"loser":{"answer":{"choice":"shares_equal"`),
    (`"item":"guest_fuel"`, `"item":"fuel"`),
    (`"item":"guest_fuel"`, `"item":"guest_mess"`),
  )
  expect file.contains(was) and from_file(file.replace(was, now)) is none
}

test "an early file opens with all its terms and choices, and one more choice settles it" {
  var form = from_file(early_file) else panic("it should open")
  expect to_file(form) == early_file.replace(`false}`, `false,"custom_stories":[]}`)
  fuel = copy run(form).of_story(:guest_weekend).findings[0]
  expect fuel.verdict == :contradiction and fuel.standing().size == 2

  winner = copy fuel.standing()[each(0, 1)]
  form.rule(:guest_fuel, winner.term, fuel.losers_to(winner))
  expect run(form).of_story(:guest_weekend).findings[0].is_settled()
  expect form.terms.is_overruled(form.terms.all[1], :guest_fuel)
}

test "a file from before there were situations of our own opens with the same agreement" {
  form = from_file(ready_file) else panic("it should open")
  expect form == ready_form() and run(form).outcomes().size == 15
  expect draw_up(form, run(form)).as_text() == ready_text
}

test "a file from before a line could be corrected opens with the same agreement" {
  form = from_file(named_file) else panic("it should open")
  expect to_file(form) == named_file
  expect draw_up(form, run(form)).as_text() == named_text
}

test "a file whose names or terms overlap opens with everything in it" {
  file = each(deductible_file, overlaps_file)
  expect to_file(from_file(file) else panic("it should open")) == file
}

test "it's a draft again where an added term now counts, or an answer no longer does" {
  form = from_file(overlaps_file) else panic("it should open")
  expect draw_up(form, run(form)).unsettled == [
    "Diesel in the gas tank. Draining the tank, $640.10: our terms disagree.",
    "A crash at the stop sign. Rise in the premium, $316.75: our terms disagree.",
    "Our story 1. Draining the tank, $100.00: our terms disagree.",
    "Our story 1. Tow, $100.00: no term settles this.",
  ]
}

test "a kept version is read and written under the names that files have always had" {
  form = from_file(kept_file) else panic("it should open")
  expect form.what_ifs.map(it => it.title()) == ["A crash at the stop sign (our version)"]
  expect to_file(form) == kept_file
}

test "our stories come back from a file, unless it breaks a rule about them" {
  var form = with_sample_items(form_with([]))
  form.put_story(story_with([:tow], number: 2))
  form.adopt(adding(tolls, :driver))
  file = to_file(form)
  expect from_file(file) == form

  (was, now) = each(
    (`"number":2`, `"number":1`),
    (`"the parking permit"`, `"Tolls"`),
    (`"the parking permit"`, `"routine service"`),
    (`"trip_cost"}},"party"`, `"guest_cost"}},"party"`),
  )
  expect file.contains(was) and from_file(file.replace(was, now)) is none
}

test "the fullest form can be shared, even in the letters that take the most room" {
  form = fullest_form(each("🚗", "\u{1}"))
  expect form.terms.all.size == 141 and from_code(to_code(form)) == form
}
