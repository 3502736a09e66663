// Every option that the questions offer: its words, and what the situations take those to mean. The
// one that the neighbors pick becomes their `Answer`, in terms.stet.
import json { Json }
import ./items { Basis, Item, Party }
import ./questions { Question }

// The sentence is shown beside the option, and goes into the agreement word for word. In one that
// has NAME, the neighbors also pick who that is.
pub table Option       | question: Question | label: Str                        | sentence: Str {
  shares_equal         | :shares            | "In equal shares"                 | "We own the car in equal shares."
  shares_by_money      | :shares            | "By what each put in"             | "We own the car in proportion to the money that each of us put in."

  standing_equally     | :standing          | "Everyone equally"                | "We split the registration fee and the insurance premium, including any rise in it, equally."
  standing_by_share    | :standing          | "By ownership share"              | "We split the registration fee and the insurance premium, including any rise in it, by ownership share."
  standing_by_miles    | :standing          | "By miles driven"                 | "We split the registration fee and the insurance premium, including any rise in it, by miles driven."

  paperwork_turns      | :paperwork         | "Take turns"                      | "We take turns renewing the insurance and registration on time."
  paperwork_named      | :paperwork         | "One of us"                       | "NAME renews the insurance and registration on time."

  fuel_driver          | :fuel              | "The driver"                      | "Whoever drives, owner or guest, pays for the fuel that they use."
  fuel_by_miles        | :fuel              | "By miles driven"                 | "We split all fuel, whoever uses it, by miles driven."
  fuel_equally         | :fuel              | "Everyone equally"                | "We split all fuel, whoever uses it, equally."

  refill_borrower      | :refill            | "Whoever had it last"             | "The owner who had the car last refills a low tank."
  refill_turns         | :refill            | "Take turns"                      | "We take turns refilling the tank."

  tickets_driver       | :tickets           | "The driver"                      | "Whoever is driving, owner or guest, pays any ticket that they get."
  tickets_borrower     | :tickets           | "The owner who had the car"       | "The owner who had the car pays any ticket, even if a guest was driving."

  upkeep_equally       | :upkeep            | "Everyone equally"                | "We split routine service and the replacement of worn parts equally."
  upkeep_by_share      | :upkeep            | "By ownership share"              | "We split routine service and the replacement of worn parts by ownership share."
  upkeep_by_miles      | :upkeep            | "By miles driven"                 | "We split routine service and the replacement of worn parts by miles driven."

  breakdown_equally    | :breakdown         | "Everyone equally"                | "We split the repair after a breakdown equally, even if a driver's mistake caused it."
  breakdown_by_miles   | :breakdown         | "By miles driven"                 | "We split the repair and the tow after a breakdown by miles driven, unless a driver's mistake caused it."
  breakdown_driver     | :breakdown         | "The driver"                      | "Whoever is driving when the car breaks down pays for the repair and the tow, whatever the cause."

  shop_borrower        | :shop              | "Whoever had it last"             | "The owner who had the car last takes it to the shop."
  shop_turns           | :shop              | "Take turns"                      | "We take turns taking the car to the shop."
  shop_named           | :shop              | "One of us"                       | "NAME takes the car to the shop."

  damage_driver        | :damage            | "The driver"                      | "Whoever is driving, owner or guest, pays to repair damage that they cause, or pays the deductible if it's insured."
  damage_driver_all    | :damage            | "The driver, premiums too"        | "Whoever is driving, owner or guest, pays the repair or deductible for damage that they cause, and any rise in the premium."
  damage_driver_first  | :damage            | "The driver, up to a limit"       | "Whoever is driving, owner or guest, pays the first $500 of the repair or deductible for damage that they cause. We split the rest equally."
  damage_equally       | :damage            | "Everyone equally"                | "We split the repair or deductible for damage equally, whether an owner or a guest caused it."

  unexplained_equally  | :unexplained       | "Everyone equally"                | "We split damage that nobody can explain equally."
  unexplained_by_miles | :unexplained       | "By miles driven"                 | "We split damage that nobody can explain by miles driven."
  unexplained_borrower | :unexplained       | "Whoever had it last"             | "The owner who had the car last pays for damage that nobody can explain."

  insurer_borrower     | :insurer           | "The owner who had the car"       | "The owner who had the car when it was damaged deals with the insurer."
  insurer_named        | :insurer           | "One of us"                       | "NAME deals with the insurer."

  guests_welcome       | :guests            | "Yes"                             | "Any owner may lend the car to a licensed, insured guest."
  guests_by_consent    | :guests            | "If everyone agrees"              | "A licensed, insured guest may drive if all of us agree beforehand."
  guests_banned        | :guests            | "No"                              | "Only owners may drive. An owner who lends the car anyway pays for the guest's fuel, tickets, cleaning and damage."

  guest_costs_host     | :guest_costs       | "The owner who lent it"           | "The owner who lends the car pays for the guest's fuel, tickets, cleaning and damage."
  guest_costs_guest    | :guest_costs       | "The guest"                       | "A guest pays for their own fuel, tickets, cleaning and damage."
  guest_costs_equally  | :guest_costs       | "Everyone equally"                | "We split a guest's fuel, tickets, cleaning and damage equally."

  guest_unpaid_host    | :guest_unpaid      | "The owner who lent it pays"      | "If a guest doesn't pay what they owe, the owner who lent them the car pays it."
  guest_unpaid_equally | :guest_unpaid      | "Everyone equally"                | "If a guest doesn't pay what they owe, we split it equally."

  moving_stops         | :moving            | "No"                              | "An owner who moves away is left out of the costs that we split, from the day they move."
  moving_standing      | :moving            | "Only insurance and registration" | "Until they are bought out, an owner who moves away still shares in the insurance premium and registration fee, but is left out of the other costs that we split."
  moving_pays          | :moving            | "Yes, until bought out"           | "Until they are bought out, an owner who moves away still shares in every cost that we split."

  handover_turns       | :handover          | "The rest take turns"             | "When an owner moves away, the rest of us take turns at any job that was theirs."
  handover_keeps       | :handover          | "They keep them"                  | "An owner who moves away keeps any job that was theirs until they are bought out."

  old_wear_everyone    | :old_wear          | "The leaver too"                  | "If a part wears out within three months after an owner moves away, we split it by miles driven. That owner is included, whatever else they have stopped paying."
  old_wear_stayers     | :old_wear          | "Only those who stay"             | "If a part wears out after an owner moves away, the rest of us split it equally. That owner is left out, whatever else they still pay."

  price_market         | :price             | "Its market value"                | "An owner who leaves is paid their ownership share of what the car is then worth."
  price_refund         | :price             | "What they put in"                | "An owner who leaves is paid back the money that they put in."

  buyers_equally       | :buyers            | "The rest, equally"               | "The rest of us buy out an owner who leaves, and split the price equally."
  buyers_by_share      | :buyers            | "The rest, by share"              | "The rest of us buy out an owner who leaves, and split the price by ownership share."

  sale_by_share        | :sale              | "By ownership share"              | "If we sell the car, everyone who still owns part of it divides the money by ownership share."
  sale_by_money        | :sale              | "By what each put in"             | "If we sell the car, everyone who still owns part of it divides the money in proportion to what they put in."
}

pub Option is Json

pub fn options_for(question: Question) -> List<Option> {
  Option.all.filter(option => option.question == question)
}

pub fn Option.names_someone(self) -> Bool {
  self is :paperwork_named | :shop_named | :insurer_named
}

// Whether its sentence ends "unless a driver's mistake caused it". That takes effect in two places.
// - The wrong fuel is always a mistake, so `covers` leaves it out, and no ruling about it can cite
//   this option.
// - A tow or a repair comes of a mistake only in some situations. So the option covers those, and a
//   ruling can cite it, but `Term.leaves_out` keeps it from them in such a situation.
pub fn Option.excepts_mistakes(self) -> Bool { self == :breakdown_by_miles }

// Whether the option says who answers for this item, by naming it or the cost that it's a part of.
pub fn covers(option: Option, item: Item) -> Bool {
  if mentions(option, item) { return true }
  whole = item.whole() else return false
  mentions(option, whole) and not (item == :misfuel and option.excepts_mistakes())
}

// The items that each sentence names, before any parts or exceptions. Sentences overlap and leave
// holes, as people's own would, and that's what the situations find.
table mentions(option: Option, item: Item) -> Bool {
  _                                        | :custom(_)                             => false
  :standing_equally or :standing_by_share or :standing_by_miles | :insurance or :registration => true
  :paperwork_turns or :paperwork_named     | :renewal                               => true
  :fuel_driver or :fuel_by_miles or :fuel_equally | :fuel or :guest_fuel            => true
  :refill_borrower or :refill_turns        | :refill                                => true
  :tickets_driver or :tickets_borrower     | :ticket or :guest_ticket               => true
  :upkeep_equally or :upkeep_by_share or :upkeep_by_miles | :service or :old_wear   => true
  :breakdown_equally                       | :breakdown                             => true
  :breakdown_by_miles or :breakdown_driver | :breakdown or :tow                     => true
  :shop_borrower or :shop_turns or :shop_named | :shop_run                          => true
  :damage_driver or :damage_driver_first or :damage_equally | :deductible or :misfuel or :guest_dent => true
  :damage_driver_all                       | :deductible or :misfuel or :guest_dent or :premium_rise => true
  :unexplained_equally or :unexplained_by_miles or :unexplained_borrower | :scratch => true
  :insurer_borrower or :insurer_named      | :insurer_call                          => true
  :guests_banned or :guest_costs_host or :guest_costs_guest or :guest_costs_equally | _ => item.is_a_guests_own_cost()
  :old_wear_everyone or :old_wear_stayers  | :old_wear                              => true
  :buyers_equally or :buyers_by_share      | :buyout                                => true
  :sale_by_share or :sale_by_money         | :sale                                  => true
  _                                        | _                                      => false
}

// Who the option gives its items to. It's none for one that names someone, or covers nothing.
pub fn Option.party(self) -> Party? {
  match self {
    :standing_equally | :fuel_equally | :upkeep_equally | :breakdown_equally => shared(:equally)
    :damage_equally | :unexplained_equally | :guest_costs_equally => shared(:equally)
    :standing_by_share | :upkeep_by_share => shared(:by_share)
    :standing_by_miles | :fuel_by_miles | :upkeep_by_miles => shared(:by_miles)
    :breakdown_by_miles | :unexplained_by_miles => shared(:by_miles)
    :fuel_driver | :tickets_driver | :breakdown_driver => Party.driver
    :damage_driver | :damage_driver_all | :guest_costs_guest => Party.driver
    :damage_driver_first => Party.driver_first
    :refill_borrower | :tickets_borrower | :shop_borrower | :unexplained_borrower => Party.borrower
    :insurer_borrower | :guests_banned | :guest_costs_host => Party.borrower
    :paperwork_turns | :refill_turns | :shop_turns => Party.turns
    :old_wear_everyone => Party.split(:by_miles, :everyone)
    :old_wear_stayers | :buyers_equally => Party.split(:equally, :stayers)
    :buyers_by_share => Party.split(:by_share, :stayers)
    :sale_by_share => Party.split(:by_share, :everyone)
    :sale_by_money => Party.split(:by_money, :everyone)
    else => none
  }
}

fn shared(basis: Basis) -> Party { :split(basis, :usual) }

// Whatever an option covers, it gives to someone who could answer for it.
claim every option: Option {
  every item: Item {
    if covers(option, item) {
      if option.party() is some(party) { party.suits(item) } else { option.names_someone() }
    }
  }
}

// The questions that someone would turn to about an item. No option covers a lost key or the
// title, so those have the nearest question instead. A line that the neighbors named has none.
pub fn questions_about(item: Item) -> List<Question> {
  match item {
    :lost_key => [:damage]
    :retitle => [:paperwork]
    :custom(_) => []
    else => {
      covering = Option.all.filter(option => covers(option, item))
      Question.all.filter(question => covering.any(option => option.question == question))
    }
  }
}
