// The awkward things that happen to a shared car.
import json { Json }
import ./custom { CustomStory }
import ./items { Item, Seat, form_items }
import ./money { Amount, Usd, dollars }
import ./neighbors { Neighbors }
import ./questions { Topic }
import ./wording { followed_by }

pub type Story =
  | yearly_bills
  | road_trip
  | service
  | breakdown
  | wrong_fuel
  | crash
  | scratch
  | lost_key
  | guest_weekend
  | guest_wont_pay
  | dent_after_move
  | renewal_after_move
  | worn_out_after_move
  | buyout
  | sale
  | custom(CustomStory)

// The stories that the form itself tells.
pub const form_stories: [Story] = [
  :yearly_bills, :road_trip, :service, :breakdown, :wrong_fuel, :crash, :scratch, :lost_key,
  :guest_weekend, :guest_wont_pay, :dent_after_move, :renewal_after_move, :worn_out_after_move,
  :buyout, :sale,
]

claim every story: Story { form_stories.has(story) == (story is not :custom(_)) }

table topic_and_title(story: Story) -> (Topic?, Str) {
  :yearly_bills        => (:ownership, "The yearly bills arrive")
  :road_trip           => (:fuel, "Back from the coast on fumes")
  :service             => (:repairs, "The brakes start to squeal")
  :breakdown           => (:repairs, "Stranded 90 miles from home")
  :wrong_fuel          => (:repairs, "Diesel in the gas tank")
  :crash               => (:damage, "A crash at the stop sign")
  :scratch             => (:damage, "A scratch that nobody made")
  :lost_key            => (:damage, "The key is in the lake")
  :guest_weekend       => (:guests, "A cousin borrows it for the weekend")
  :guest_wont_pay      => (:guests, "The guest stops answering")
  :dent_after_move     => (:guests, "A guest dents the door after an owner moves")
  :renewal_after_move  => (:leaving, "Renewal time, with one owner gone")
  :worn_out_after_move => (:leaving, "The transmission dies a week after a move")
  :buyout              => (:leaving, "An owner wants out")
  :sale                => (:leaving, "Selling the car")
  :custom(custom)      => (none, custom.title)
}

pub fn Story.topic(self) -> Topic? { topic_and_title(self).0 }
pub fn Story.title(self) -> Str { topic_and_title(self).1 }

// DRIVER is the owner who had the car, and MOVER is the one who has moved away.
table plot(story: Story) -> Str {
  :yearly_bills        => "The insurance and the registration both fall due in March. DRIVER finds the reminders in the glove box."
  :road_trip           => "DRIVER takes the car to the coast, is caught by a speed camera, and parks it at midnight with the fuel light on."
  :service             => "DRIVER hears the brakes squeal. The car needs pads, an oil change and a morning at the shop."
  :breakdown           => "The alternator fails while DRIVER is on the highway. It's nobody's fault, and it's a long tow home."
  :wrong_fuel          => "DRIVER fills up with diesel, and the car stops a mile later. Is that a breakdown, or is it damage?"
  :crash               => "DRIVER runs into the back of a van. Insurance pays for all but the deductible, and next year's premium goes up."
  :scratch             => "A long scratch turns up on the passenger side. DRIVER had the car last, and is sure that it was already there."
  :lost_key            => "DRIVER drops the only key off a dock. The dealer has to cut and program a new one."
  :guest_weekend       => "DRIVER lends the car to a cousin, who brings it back with less fuel, a parking ticket and a great deal of dog hair."
  :guest_wont_pay      => "A friend of DRIVER's backs the car into a post, promises to pay, and then stops answering messages."
  :dent_after_move     => "MOVER moved away last month, and hasn't been bought out. Now DRIVER's guest opens the door into a pillar."
  :renewal_after_move  => "MOVER has moved across the country, but is still on the title when the insurance comes up for renewal."
  :worn_out_after_move => "A week after MOVER moves away, the transmission gives out. It had been slipping all year."
  :buyout              => "MOVER has moved away for good, and wants to be bought out. Someone has to get a name off the title, too."
  :sale                => "Five years on, everyone agrees to sell the car."
  :custom(_)           => panic("the neighbors tell their own stories")
}

pub table items_in(story: Story) -> List<Item> {
  :yearly_bills        => [:insurance, :registration, :renewal]
  :road_trip           => [:fuel, :ticket, :refill]
  :service             => [:service, :shop_run]
  :breakdown           => [:breakdown, :tow, :shop_run]
  :wrong_fuel          => [:misfuel]
  :crash               => [:deductible, :premium_rise, :insurer_call]
  :scratch             => [:scratch]
  :lost_key            => [:lost_key]
  :guest_weekend       => [:guest_fuel, :guest_ticket, :guest_mess]
  :guest_wont_pay      => [:guest_dent]
  :dent_after_move     => [:guest_dent, :shop_run, :insurer_call]
  :renewal_after_move  => [:insurance, :renewal]
  :worn_out_after_move => [:old_wear]
  :buyout              => [:buyout, :retitle]
  :sale                => [:sale]
  :custom(custom)      => custom.lines.map(line => line.item)
}

// No cost or duty goes untested.
claim every item in form_items {
  any story in form_stories { items_in(story).has(item) }
}

pub fn Story.needs_mover(self) -> Bool {
  self is :dent_after_move | :renewal_after_move | :worn_out_after_move | :buyout
}

pub fn Story.mentions_driver(self) -> Bool {
  if self is :custom(custom) { custom.has_a_trip() } else { plot(self).contains("DRIVER") }
}

pub fn Story.guest_refuses(self) -> Bool {
  if self is :custom(custom) { custom.guest_pays == false } else { self == :guest_wont_pay }
}

// The bill that the stories use for an item. They're awkward on purpose, so that few divide evenly.
// For a buyout it's the worth of the whole car, and for a duty it's 0.
table usual_figure(item: Item, price: Usd) -> Usd {
  :insurance    | _ => 1487.15
  :registration | _ => 212.50
  :fuel         | _ => 58.37
  :ticket       | _ => 145
  :service      | _ => 689.99
  :breakdown    | _ => 1140.25
  :tow          | _ => 385
  :misfuel      | _ => 640.10
  :deductible   | _ => 1000
  :premium_rise | _ => 316.75
  :scratch      | _ => 430.01
  :lost_key     | _ => 329
  :guest_fuel   | _ => 41.18
  :guest_ticket | _ => 65
  :guest_mess   | _ => 120
  :guest_dent   | _ => 875.50
  :old_wear     | _ => 2875.33
  :buyout       | _ => worth(price, 70)
  :sale         | _ => worth(price, 40)
  :renewal or :refill or :shop_run or :insurer_call or :retitle | _ => 0
  :custom(_)    | _ => panic("the neighbors give the bills for their own lines")
}

// Until the neighbors have said what they paid, the stories suppose an ordinary used car.
fn worth(price: Usd, percent: Int) -> Usd {
  known_price: Usd = if price >= 100 { price } else { 18_000 }
  (known_price * percent).div(100, :down)
}

// One cost or duty in a situation.
pub data Line { item: Item, figure: Amount }

fn usual_lines(story: Story, neighbors: Neighbors) -> List<Line> {
  claim result.map(line => line.item) == items_in(story)
  claim if story is :custom(custom) { result == custom.lines }

  if story is :custom(custom) { return custom.lines }
  items_in(story).map(item => Line { item, figure: usual_figure(item, neighbors.price()) })
}

// A story, with particular people and bills. `is_what_if` marks a version that was changed under
// "What if…". A situation of the neighbors' own is one whose story is `:custom`.
pub data Situation {
  story: Story,
  driver: Seat,
  mover: Seat?,
  lines: List<Line>,
  is_what_if: Bool = false,
}
  where mover != driver
    and (mover is not none or not story.needs_mover())
    and lines.map(line => line.item) == items_in(story)

// Saved forms, links and the addresses of versions have the older name, so it has to stay in those.
pub Situation is Json { is_what_if as "is_own" }

// The situation once a neighbor is off the form, or none if they're in it. Where the story doesn't
// mention the driver, no term turns on who that is, so any of the others will do.
pub fn Situation.without(self, seat: Seat, others: Neighbors) -> Situation? {
  claim (result is none) == (@mover == seat or (@driver == seat and @story.mentions_driver()))
  claim if result is some(left) {
    left.reads_as(self) and if @driver == seat { others.has(left.driver) } else { left == self }
  }

  if @mover == seat { return none }
  if @driver != seat { return self }
  if @story.mentions_driver() { return none }
  stand_in = others.all.first_where(it => it.seat != @mover) else panic("there are two neighbors")
  Situation { ..self, driver: stand_in.seat }
}

// Whether the two differ only in a driver whom the story doesn't mention.
pub spec fn Situation.reads_as(self, other: Situation) -> Bool {
  @story == other.story
    and @mover == other.mover
    and @lines == other.lines
    and @is_what_if == other.is_what_if
    and (@driver == other.driver or not @story.mentions_driver())
}

// Whether it's a story with its usual bills, and with any of these neighbors in its parts.
pub spec fn Situation.could_befall(self, neighbors: Neighbors) -> Bool {
  not @is_what_if
    and @lines == usual_lines(@story, neighbors)
    and neighbors.has(@driver)
    and if @mover is some(seat) { neighbors.has(seat) }
}

// Whether someone has moved away, in a story that can be told without that.
pub fn Situation.has_added_move(self) -> Bool { @mover is not none and not @story.needs_mover() }

pub fn Situation.title(self) -> Text {
  if @is_what_if { "{@story.title()} (our version)" } else { @story.title() }
}

// Nobody both drives and moves away, so a neighbor who's given one part trades the other.
pub fn Situation.with_driver(self, driver: Seat) -> Situation {
  Situation {
    ..self,
    driver,
    mover: if @mover == driver { @driver } else { @mover },
    is_what_if: true,
  }
}

pub fn Situation.with_mover(self, mover: Seat?, neighbors: Neighbors) -> Situation {
  if mover != @driver { return Situation { ..self, mover, is_what_if: true } }
  other = neighbors.all.first_where(it => it.seat != mover) else panic("there are two neighbors")
  Situation { ..self, driver: @mover else other.seat, mover, is_what_if: true }
}

pub fn Situation.with_figure(self, position: Int, figure: Amount) -> Situation {
  var lines = @lines
  lines[position].figure = figure
  Situation { ..self, lines, is_what_if: true }
}

pub fn Situation.tell(self, neighbors: Neighbors) -> Text {
  mover = if @mover is some(seat) { neighbors.name(seat) } else { "" }
  var told = @story.tell(neighbors.name(@driver), mover)
  if @story == :buyout { told += " The car is now worth {dollars(@lines[0].figure)}." }
  if not @has_added_move() { return told }
  followed_by(told, "{mover} moved away last month, and hasn't been bought out.")
}

fn Story.tell(self, driver: Str, mover: Str) -> Text {
  if self is :custom(custom) { return custom.tell(driver) }

  // Both names go in at once, so that one is never searched for the other's placeholder.
  plot(self).split_text("DRIVER").list().map(piece => piece.replace("MOVER", mover)).join(driver)
}

// The story with each neighbor driving, with each of the others moved away, and with nobody moved
// if it can be told that way. The form's stories start from different neighbors, so that one person
// doesn't have all the bad luck, and the neighbors' own start from the first.
pub fn casts(story: Story, neighbors: Neighbors) -> List<Situation> {
  claim result.all(situation => situation.story == story and situation.could_befall(neighbors))
  claim every situation: Situation {
    if situation.story == story and situation.could_befall(neighbors) { result.has(situation) }
  }

  first = (form_stories.find(story) else 0) % neighbors.all.size
  seats = (neighbors.all[first..] + neighbors.all[..first]).map(neighbor => neighbor.seat)
  prove every seat: Seat { seats.has(seat) == neighbors.has(seat) }
  found = in_every_part(story, usual_lines(story, neighbors), seats)

  // Its driver has had a turn with its mover, and all else about it is as usual.
  prove every situation: Situation {
    if situation.story == story and situation.could_befall(neighbors) { found.has(situation) }
  } by {
    if situation.story == story and situation.could_befall(neighbors) {
      prove seats.has(situation.driver)
      prove has_every_turn(found, story, situation.driver, seats)
      prove situation.mover != situation.driver
      prove found.any(it => it.driver == situation.driver and it.mover == situation.mover)
    }
  }

  found
}

fn in_every_part(story: Story, lines: List<Line>, seats: [Seat]) -> List<Situation> {
  claim every it in result {
    it.story == story
      and it.lines == lines
      and not it.is_what_if
      and seats.has(it.driver)
      and if it.mover is some(seat) { seats.has(seat) }
  }

  claim every driver in seats { has_every_turn(result, story, driver, seats) }

  var found = List<Situation>()
  for done, driver in seats {
    // Everyone before this driver has had all of their turns.
    invariant every earlier in seats[..done] { has_every_turn(found, story, earlier, seats) }

    if not story.needs_mover() { found.push(Situation { story, driver, mover: none, lines }) }
    for at, mover in reverse seats {
      invariant every earlier in seats[..done] { has_every_turn(found, story, earlier, seats) }
      invariant has_every_turn(found, story, driver, seats[at..])

      if mover != driver { found.push(Situation { story, driver, mover, lines }) }
    }
  }

  found
}

// Whether the neighbor is the driver in one of these with each of the others as the mover, and with
// no mover if the story can do without one.
pub spec fn has_every_turn(found: [Situation], story: Story, driver: Seat, seats: [Seat]) -> Bool {
  (story.needs_mover() or found.any(it => it.driver == driver and it.mover is none))
    and seats.all(
      mover => mover == driver or found.any(it => it.driver == driver and it.mover == mover)
    )
}
