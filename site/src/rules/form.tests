import ./custom { story_with }
import ./items { CustomItem, CustomKind, Party, permit, sample_items, tolls }
import ./money { Usd }
import ./neighbors { Miles, sample_neighbors }
import ./options { Option }
import ./stories { Story, cast, casts, form_stories }
import ./terms { Addition, Answer, additions_for, answer, terms_with }

pub fn form_with(options: [Option]) -> Form {
  Form { car: "Blue Fit", neighbors: sample_neighbors(), terms: terms_with(options), what_ifs: [] }
}

pub fn blank_form_for(neighbors: Neighbors) -> Form { Form { ..Form.blank(), neighbors } }

// These neighbors all guess the same miles, so a split by miles looks like an equal one.
pub fn even_form_with(options: [Option]) -> Form {
  var form = form_with(options)
  for seat, dollars in [6000, 4500, 4500, 3000] {
    form.change_neighbor(seat, details => details.paid_in = Usd.units(dollars * 100))
    form.change_neighbor(seat, details => details.monthly_miles = 200)
  }

  form
}

// These neighbors can sign, though they've said nothing about a mover's jobs or about late wear.
pub fn ready_form() -> Form {
  var form = even_form_with([
    :shares_by_money, :standing_by_share, :paperwork_turns, :fuel_driver, :refill_borrower,
    :tickets_driver, :upkeep_by_miles, :breakdown_driver, :shop_turns, :damage_driver,
    :unexplained_equally, :insurer_borrower, :guests_welcome, :guest_costs_guest,
    :guest_unpaid_host, :moving_pays, :price_market, :buyers_equally, :sale_by_share,
  ])
  form.adopt(:addition(Addition { item: :lost_key, party: :driver }))
  form.adopt(:addition(Addition { item: :retitle, party: :turns }))
  with_miles(form, [150, 420, 260, 90])
}

pub fn with_miles(take start: Form, each_drives: [Miles]) -> Form {
  var form = start
  for seat, miles in each_drives {
    form.change_neighbor(seat, details => details.monthly_miles = miles)
  }

  form
}

// The form as if the neighbors had entered all of it themselves.
pub fn as_their_own(form: Form) -> Form { Form { ..form, is_example: false } }

pub fn naming(option: Option, keeper: Seat) -> Term { :answer(Answer { option: option, keeper }) }

pub fn adding(item: Item, party: Party) -> Term { :addition(Addition { item, party }) }

// The form with a story that has a line of each kind, so that terms can be added for those.
pub fn with_sample_items(take start: Form) -> Form {
  var form = start
  form.put_story(story_with(sample_items))
  form
}

// The ready form with tolls in two situations, and no term for them yet.
pub fn with_two_bridges(line: Item = tolls) -> Form {
  var form = ready_form()
  form.put_story(story_with([line], bill: 23.50))
  form.put_story(story_with([permit, line], bill: 310, number: 2))
  form
}

// Six neighbors, and as many situations of their own as there can be. Each line has a name and a
// term to itself, and every name, title and story is one word of this letter, as long as it can be.
pub fn fullest_form(letter: Str) -> Form {
  var form = ready_form()
  for seat in 4..6 {
    form.add_neighbor()
    form.change_neighbor(seat, details => details = Details {
      name: "{letter.repeat(39)}{seat}",
      paid_in: 1,
      monthly_miles: 1,
    })
  }

  for number in 1..=20 {
    items = CustomKind.all.map(kind => Item.custom(CustomItem {
      name: "{letter.repeat(57)}{number.zero_pad(2)}{Int(kind)}",
      kind,
    }))

    form.put_story(CustomStory {
      ..story_with(items, bill: 10_000_000, number: number),
      title: letter.repeat(80),
      words: letter.repeat(500),
    })

    for item in items {
      form.adopt(:addition(additions_for(item, form.neighbors)[0]))
    }
  }

  form
}

test "a neighbor's jobs and situations go with them, and a newcomer doesn't inherit those" {
  var form = form_with([:fuel_driver])
  form.adopt(naming(:shop_named, 1))
  form.adopt(naming(:insurer_named, 2))
  form.adopt(:addition(Addition { item: :retitle, party: :named(1) }))
  for situation in [cast(:crash, 1, none), cast(:crash, 0, 1), cast(:crash, 0, 2)] {
    form.keep(situation)
  }

  form.remove_neighbor(1)
  form.add_neighbor()
  expect form.terms.all == [answer(:fuel_driver), naming(:insurer_named, 2)]
  expect form.what_ifs == [cast(:crash, 0, 2)]
}

test "nothing can be given to someone who isn't there" {
  var form = form_with([])
  form.adopt(naming(:shop_named, 5))
  form.keep(cast(:crash, 0, 5))
  expect form == form_with([])
}

test "a situation that's kept twice is there once" {
  var form = form_with([])
  for _ in 0..2 { form.keep(cast(:crash, 0, 1)) }
  expect form.what_ifs.size == 1
  form.forget(cast(:crash, 0, 1))
  expect form.what_ifs.is_empty()
}

test "a kept situation goes with a neighbor just when their name is in its telling" {
  for situation in casts(each(form_stories), sample_neighbors()) {
    told = situation.tell(sample_neighbors())
    for leaver in sample_neighbors().all {
      var form = form_with([])
      form.keep(situation)
      form.remove_neighbor(leaver.seat)
      left = form.what_ifs.map(it => it.tell(form.neighbors))
      expect if told.contains(leaver.name()) { left.is_empty() } else { left == [told] }
    }
  }
}

test "removing a neighbor leaves the other kept versions once each, in their order" {
  // Cleo is the sale's driver, whom its story doesn't mention.
  kept = [
    cast(:crash, 0, none),
    cast(:lost_key, 2, none),
    cast(:breakdown, 1, none),
    cast(:sale, 2, none).with_figure(0, 5000),
  ]
  var form = ready_form()
  for situation in kept { form.keep(situation) }
  form.remove_neighbor(2)
  expect form.what_ifs == [kept[0], kept[2], kept[3].with_driver(0)]
}

test "a line that we named keeps its term until no story has it" {
  var form = ready_form()
  form.adopt(adding(tolls, :driver))
  expect form == ready_form()

  for number in 1..=2 { form.put_story(story_with([tolls, :tow], number: number)) }
  form.adopt(adding(tolls, :driver))
  form.remove_story(1)
  expect form.terms.all == ready_form().terms.all + [adding(tolls, :driver)]
  if each(true, false) {
    form.remove_story(2)
  } else {
    form.put_story(story_with([permit], number: 2))
  }

  expect form.terms == ready_form().terms
}

test "there's room for 20 stories, which stay in the order made whatever their numbers" {
  var form = form_with([])
  while form.free_number() is some(number) { form.put_story(story_with([:tow], number: number)) }
  expect form.custom_stories.size == 20

  form.remove_story(2)
  expect form.free_number() == 2
  form.put_story(story_with([:tow], number: 2))
  form.put_story(story_with([:fuel], number: 3))
  expect form.custom_stories.map(story => Int(story.number))
    == [1] + List.filled_by(18, i => i + 3) + [2]
  expect form.custom_stories[1].has(:fuel)
}

test "a story isn't added if a line that it names could be taken for another" {
  var form = with_sample_items(form_with([]))
  (name, kind) = each(("tolls", CustomKind.job), ("TOLLS", :trip_cost), ("a lost  key", :car_cost))
  form.put_story(story_with([:custom(CustomItem { name, kind })], number: 2))
  expect form == with_sample_items(form_with([]))
}

test "two names that only their capitals make alike can both be used" {
  items = ["ıs", "is"].map(name => Item.custom(CustomItem { name, kind: :job }))
  var form = form_with([])
  form.put_story(story_with(items))
  expect items[0].capitalized_label() == items[1].capitalized_label()
    and form.custom_stories == [story_with(items)]
}
