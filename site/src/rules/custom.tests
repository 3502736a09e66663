import json
import ./form { form_with }
import ./items { Party, Seat, impound_fee, payout, permit, permit_renewal, tolls, washing }
import ./money { Amount, Usd }
import ./neighbors { sample_neighbors }
import ./reading { Case }
import ./stories { Situation, cast, casts }

// A story with no words, in which each bill is the same. Any guest pays, unless they refuse.
pub fn story_with(
  items: [Item],
  bill: Amount = 100,
  number: StoryNumber = 1,
  guest_refuses: Bool = false,
) -> CustomStory {
  CustomStory {
    number,
    title: "Our story {number}",
    words: "",
    lines: items.map(item => Line { item, figure: if item.kind() == :duty { 0 } else { bill } }),
    guest_pays: if items.any(item => item.is_a_guests_own_cost()) {
      not guest_refuses
    } else {
      none
    },
  }
}

fn told(story: CustomStory, mover: Seat? = none) -> Text {
  cast(:custom(story), 1, mover).tell(sample_neighbors())
}

test "a story of ours says who had the car only if a line comes from a trip" {
  expect told(story_with([permit, permit_renewal, payout, :insurance, :sale])) == ""
  for item in [tolls, washing, :deductible, :shop_run] {
    expect told(story_with([permit, item])) == "Ben had the car."
  }
}

test "it says who lent the car, and mentions a refusal and a move" {
  expect told(story_with([impound_fee, permit])) == "Ben lent the car to a guest."
  expect told(story_with([:guest_fuel, tolls], guest_refuses: true), mover: 3)
    == "Ben had the car, and lent it to a guest. The guest won't pay. Dev moved away last month, and hasn't been bought out."
  expect told(story_with([permit]), mover: 0)
    == "Ana moved away last month, and hasn't been bought out."
}

test "it says what one line shows about another, and only then" {
  expect told(story_with([:premium_rise, :guest_dent]))
    == "Ben lent the car to a guest. The guest was driving for the rise in the premium."
  expect told(
    story_with([:guest_dent, :tow, :premium_rise, :breakdown, :fuel], guest_refuses: true)
  )
    == "Ben had the car, and lent it to a guest. The guest was driving for the tow, the rise in the premium and the breakdown repair. A driver's mistake caused the tow and the breakdown repair. The guest won't pay."
  for mistake in [Item.misfuel, :deductible] {
    expect told(story_with([mistake, :premium_rise, :tow]))
      == "Ben had the car. A driver's mistake caused the tow."
  }

  expect told(story_with([:guest_fuel, :ticket, :scratch, :premium_rise, :tow, :breakdown]))
    == "Ben had the car, and lent it to a guest."
}

test "our words come first, just as they were typed, and get a full stop only if they need one" {
  for (words, expected) in [
    ("The DRIVER meets a MOVER.", "The DRIVER meets a MOVER. Ben had the car."),
    ("We cross the bridge", "We cross the bridge. Ben had the car."),
    ("Someone asks, “Who pays?”", "Someone asks, “Who pays?” Ben had the car."),
  ] {
    expect told(CustomStory { ..story_with([tolls]), words }) == expected
    expect told(CustomStory { ..story_with([permit]), words }) == words
  }
}

test "it's cast with every neighbor in every part, starting from the first with no move" {
  parts = casts(:custom(story_with([permit])), sample_neighbors()).map(it => (it.driver, it.mover))
  expect Set.of(parts).size == 16 and parts[0] == (0, none)
}

fn shares_in(case: Case, party: Party) -> List<Usd> {
  if case.read(party) is :assigns(:shares(split), _) { split.shares } else { [] }
}

test "a guest's refusal touches only the guest's own costs" {
  situation = cast(:custom(story_with([impound_fee, tolls], guest_refuses: true)), 1, none)
  (fee, toll) = (situation.lines[0], situation.lines[1])
  var form = form_with([])
  expect Case { form, situation, line: fee }.read(:driver) == :needs(:answers([:guest_unpaid]))
  expect shares_in(Case { form, situation, line: toll }, :driver) == [0, 100, 0, 0, 0]

  form = form_with([:guest_unpaid_equally])
  expect shares_in(Case { form, situation, line: fee }, :driver) == [25, 25, 25, 25, 0]
  expect shares_in(Case { form, situation, line: toll }, :driver) == [0, 100, 0, 0, 0]
}

test "a mover who pays only insurance and registration is left out of a cost that we named" {
  situation = cast(:custom(story_with([permit, :insurance], bill: 120)), 0, 3)
  form = form_with([:moving_standing])
  expect situation.lines.map(
    line => shares_in(Case { form, situation, line }, :split(:equally, :usual))
  ) == [[40, 40, 40, 0, 0], [30, 30, 30, 30, 0]]
}

test "a story that breaks a rule isn't read" {
  situation = cast(:custom(story_with([:fuel, :tow])), 0, none)
  saved = json.encode(situation)
  expect json.try_decode<Situation>(saved) == situation

  (was, now) = each(
    ("Our story 1", " "),
    ("Our story 1", "w".repeat(81)),
    (`"words":""`, "\"words\":\"{"w".repeat(501)}\""),
    (`"words":""`, `"words":"","guest_pays":true`),
    (`"number":1`, `"number":21`),
    (`"tow"`, `"fuel"`),
    (`"tow"`, `"guest_fuel"`),
    (`"tow"`, `"buyout"`),
    (`"tow"`, `"old_wear"`),
    (`"tow"`, `"retitle"`),
  )
  expect saved.contains(was) and json.try_decode<Situation>(saved.replace(was, now)) is none
}

test "no version of it is kept" {
  var form = form_with([])
  form.keep(cast(:custom(story_with([:tow])), 0, none).with_figure(0, 5))
  expect form == form_with([])
}
