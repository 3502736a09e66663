// Reads a sentence of the agreement from its words alone, as a neighbor would. It never sees which
// answer the sentence came from, so what a term says can be set beside what the situations do.
// Every word has to be in the glossary, so a sentence that's reworded has to be read afresh.
import ./items {
  Basis, Circle, Item, Party, form_items, impound_fee, payout, permit, permit_renewal, sample_items,
  tolls, washing,
}
import ./neighbors { Neighbors, sample_neighbors }
import ./options { Option }
import ./terms { Addition, Answer, Term }
import ./wording { sentence }

// Most sentences give some items to someone. The others settle a point that those lean on.
pub type Subject = items | ownership | guest_debt | mover_costs | mover_jobs | price

pub type Who = owners | driver | guest | had_the_car | named(Int) | turns | mover

pub data Meaning {
  subject: Subject = :items,
  items: List<Item> = [],
  includes_guests: Bool = false,
  excepts_mistakes: Bool = false,
  who: Who? = none,
  basis: Basis? = none,
  circle: Circle = :usual,
  // The driver pays this many dollars, and the owners split the rest.
  limit: Int? = none,
}

pub fn meaning_of(text: Str, neighbors: Neighbors) -> Meaning {
  plain = text.lower_ascii().replace(",", "").replace(".", "")
  words = plain.split(' ').list()
  var meaning = Meaning {}, from = 0
  while from < words.size {
    // The longest phrase that's known is the one that's meant.
    var to = words.size
    while not meaning.hear(words[from..to].join(" "), neighbors) {
      to -= 1
      if to == from {
        panic("the glossary can't read \"{words[from..].join(" ")}\"")
      }
    }

    from = to
  }

  // Whatever names a cost takes in its parts. A premium that has risen is still the premium, and
  // the wrong fuel is a breakdown that a driver's mistake caused.
  if meaning.items.has(:insurance) { meaning.items.push(:premium_rise) }
  if meaning.items.has(:breakdown) and not meaning.excepts_mistakes { meaning.items.push(:misfuel) }

  if meaning.includes_guests {
    meaning.items += meaning.items.filter_map(it => for_a_guest(it))
  }

  meaning
}

table for_a_guest(item: Item) -> Item? {
  :fuel                   => :guest_fuel
  :ticket                 => :guest_ticket
  :misfuel or :deductible => :guest_dent
  else                    => none
}

// Takes in one phrase, or gives false if it isn't known.
fn Meaning.hear(edit self, phrase: Str, neighbors: Neighbors) -> Bool {
  if neighbors.all.first_where(it => it.details.name.lower_ascii() == phrase) is some(neighbor) {
    @who = :named(neighbor.seat)
    return true
  }

  if items_named_by(phrase) is some(items) {
    @items += items
    return true
  }

  match phrase {
    "owner or guest" | "whoever uses it" | "even if a guest was driving" => @includes_guests = true
    "whether an owner or a guest caused it" => @includes_guests = true
    "unless a driver's mistake caused it" => @excepts_mistakes = true

    "we split" | "split" | "split the price" | "divides the money" => @who = :owners
    "whoever drives" | "whoever is driving" | "whoever was driving" => @who = :driver
    "a guest pays for" => @who = :guest
    "the owner who had the car" | "the owner who had the car last" => @who = :had_the_car
    "the owner who lends the car" | "the owner who lent them the car" => @who = :had_the_car
    "an owner who lends the car anyway" => @who = :had_the_car
    "we take turns" | "take turns at" => @who = :turns
    "an owner who moves away keeps" => @who = :mover
    "the first $500 of" => @limit = 500

    "equally" | "in equal shares" => @basis = :equally
    "by ownership share" => @basis = :by_share
    "by miles driven" => @basis = :by_miles
    "by the money each put in" | "in proportion to what they put in" => @basis = :by_money
    "in proportion to the money that each of us put in" => @basis = :by_money

    "the rest of us" | "the owners who haven't moved away" => @circle = :stayers
    "that owner is left out whatever else they still pay" => @circle = :stayers
    "everyone who still owns part of it" => @circle = :everyone
    "all owners even one who has moved away" => @circle = :everyone
    "that owner is included whatever else they have stopped paying" => @circle = :everyone

    "we own the car" => @subject = :ownership
    "if a guest doesn't pay what they owe" => @subject = :guest_debt
    "any job that was theirs" => @subject = :mover_jobs

    // Here the items are those that the mover still shares in.
    "an owner who moves away still shares in" => @subject = :mover_costs
    "an owner who moves away is left out of the costs that we split" => @subject = :mover_costs

    "an owner who leaves is paid" | "an owner who leaves is paid back" => @subject = :price
    "their ownership share of what the car is then worth" => @basis = :by_share
    "the money that they put in" => @basis = :by_money

    else => return adds_nothing(phrase)
  }

  true
}

fn items_named_by(phrase: Str) -> List<Item>? {
  match phrase {
    "the insurance premium" => [:insurance]
    "the registration fee" => [:registration]
    "any rise in the premium" => [:premium_rise]
    "a rise in the premium after a crash" => [:premium_rise]
    "the fuel that they use" | "all fuel" | "the fuel for an owner's trip" => [:fuel]
    "any ticket" | "an owner's ticket" => [:ticket]
    "routine service" => [:service]
    "the repair after a breakdown" => [:breakdown]
    "the tow after a breakdown" => [:tow]
    "the repair and the tow after a breakdown" => [:breakdown, :tow]
    "when the car breaks down pays for the repair and the tow" => [:breakdown, :tow]
    "damage that nobody can explain" => [:scratch]
    "a lost key" => [:lost_key]

    // Besides being a breakdown, the wrong fuel is uninsured damage.
    "to repair damage" | "a repair after an owner uses the wrong fuel" => [:misfuel]
    "the repair or deductible for damage" => [:misfuel, :deductible]
    "the deductible if it's insured" | "the deductible after an owner's crash" => [:deductible]

    "a guest's fuel" | "the guest's fuel" | "their own fuel" => [:guest_fuel]
    "tickets" | "a guest's ticket" => [:guest_ticket]
    "cleaning" | "cleaning up after a guest" => [:guest_mess]
    "and damage" | "damage done by a guest" => [:guest_dent]

    "the replacement of worn parts" | "if a part wears out after an owner moves away" => [:old_wear]
    "if a part wears out within three months after an owner moves away" => [:old_wear]
    "a part that wears out just after an owner moves away" => [:old_wear]
    "buy out an owner who leaves" | "buying out an owner who leaves" => [:buyout]
    "if we sell the car" | "the money from selling the car" => [:sale]

    "the insurance premium and registration fee" => [:insurance, :registration]
    "every cost that we split" => form_items + sample_items

    "renews the insurance and registration" => [:renewal]
    "renewing the insurance and registration" => [:renewal]
    "refills a low tank" | "refilling the tank" => [:refill]
    "takes it to the shop" | "takes the car to the shop" => [:shop_run]
    "taking the car to the shop" => [:shop_run]
    "deals with the insurer" | "dealing with the insurer" => [:insurer_call]
    "changing the title when an owner leaves" => [:retitle]

    // The neighbors named these, so no other words take them in.
    "the parking permit" => [permit]
    "tolls" => [tolls]
    "a guest's impound fee" => [impound_fee]
    "renewing the permit" => [permit_renewal]
    "washing off the mud" => [washing]
    "the insurer's payout" => [payout]

    else => none
  }
}

// These join the other phrases, or say something that no situation turns on.
fn adds_nothing(phrase: Str) -> Bool {
  match phrase {
    "and" | "it" | "or pays" | "pays" | "pays for" | "is responsible for" | "the cost of" => true
    "on time" | "that they get" | "that they cause" | "when it was damaged" => true
    "we split the rest" | "including any rise in it" => true
    "even if a driver's mistake caused it" | "whatever the cause" => true
    "when an owner moves away" | "from the day they move" | "until they are bought out" => true
    "but is left out of the other costs that we split" | "only owners may drive" => true
    "any owner may lend the car to a licensed insured guest" => true
    "a licensed insured guest may drive if all of us agree beforehand" => true
    else => false
  }
}

// Who the words give this item to, as the situations would put it.
fn Meaning.party_for(self, item: Item) -> Party? {
  if @subject != :items or not @items.has(item) { return none }
  match (@who, @basis, @limit) {
    (some(:owners), some(basis), none) => Party.split(basis, @circle)
    (some(:driver) | some(:guest), none, none) => Party.driver
    (some(:driver), some(:equally), some(_)) => Party.driver_first
    (some(:had_the_car), none, none) => Party.borrower
    (some(:named(seat)), none, none) => Party.named(seat)
    (some(:turns), none, none) => Party.turns
    else => panic("the sentence doesn't say who answers for {item.name}")
  }
}

// Every answer, and every term that could be added, with Ben and Dev as the ones who are named.
pub fn every_term() -> List<Term> {
  var terms = List<Term>()
  for option in Option.all {
    if option.names_someone() {
      terms += [
        :answer(Answer { option: option, keeper: 1 }),
        :answer(Answer { option: option, keeper: 3 }),
      ]
    } else {
      terms.push(:answer(Answer { option: option }))
    }
  }

  var parties: List<Party> = [:driver, :driver_first, :borrower, :turns, :named(1), :named(3)]
  for basis in Basis.all {
    parties += Circle.all.map(circle => Party.split(basis, circle))
  }

  for item in form_items + sample_items {
    for party in parties {
      if party.suits(item) { terms.push(:addition(Addition { item, party })) }
    }
  }

  terms
}

test "a term covers just the costs that its words name, and gives them to whom its words say" {
  for term in every_term() {
    words = sentence(term, sample_neighbors())
    meaning = meaning_of(words, sample_neighbors())
    for item in form_items + sample_items {
      expect (words, item, term.party_for(item)) == (words, item, meaning.party_for(item))
    }
  }
}

// A label is shown in bold beside its sentence, and may be all that someone reads.
test "an answer's label names the measure or the person that its sentence does" {
  for term in every_term() {
    :answer(answer) = term else continue
    meaning = meaning_of(sentence(term, sample_neighbors()), sample_neighbors())
    label = answer.option.label.lower_ascii()
    fits = match (meaning.subject, meaning.who, meaning.basis) {
      _ if answer.option.question is :guests | :moving | :old_wear => continue
      (:price, _, some(:by_share)) => label == "its market value"
      (_, some(:driver), _) => label.starts_with("the driver")
      (_, some(:guest), _) => label == "the guest"
      (_, some(:had_the_car), _) =>
        label.starts_with("the owner who") or label == "whoever had it last"
      (_, some(:named(_)), _) => label == "one of us"
      (_, some(:turns), _) => label.ends_with("take turns")
      (_, some(:mover), _) => label == "they keep them"
      (_, _, some(:equally)) => label.contains("equal")
      (_, _, some(:by_share)) => label.starts_with("by ownership") or label.ends_with("by share")
      (_, _, some(:by_miles)) => label == "by miles driven"
      (_, _, some(:by_money)) => label.ends_with("put in")
      else => false
    }

    expect (answer.option, fits) == (answer.option, true)
  }
}
