// The costs and duties that come with a car, and who could be made to answer for them.
import codec
import json { Json }
import ./names { capitalized, looks_blank }

// Income is the one kind of money that's received and not paid.
pub type Kind = cost | income | duty

// The kinds of cost and duty that the neighbors can name for themselves.
pub table CustomKind | kind: Kind | label: Str {
  car_cost           | :cost      | "A cost of having the car"
  trip_cost          | :cost      | "A cost from an owner's trip"
  guest_cost         | :cost      | "A cost from a guest's trip"
  job                | :duty      | "A job"
  trip_job           | :duty      | "A job after a trip"
  income             | :income    | "Money that we receive"
}

pub const max_item_name_length = 60

// A cost or a duty that the neighbors have named.
pub data CustomItem { name: Text, kind: CustomKind }
  where not looks_blank(name) and name.char_count() <= max_item_name_length

pub type Item =
  | insurance
  | registration
  | fuel
  | ticket
  | service
  | breakdown
  | tow
  | misfuel
  | deductible
  | premium_rise
  | scratch
  | lost_key
  | guest_fuel
  | guest_ticket
  | guest_mess
  | guest_dent
  | old_wear
  | buyout
  | sale
  | renewal
  | refill
  | shop_run
  | insurer_call
  | retitle
  | custom(CustomItem)

pub Item is Json

// The costs and duties that the form itself knows of.
pub const form_items: [Item] = [
  :insurance, :registration, :fuel, :ticket, :service, :breakdown, :tow, :misfuel,
  :deductible, :premium_rise, :scratch, :lost_key, :guest_fuel, :guest_ticket, :guest_mess,
  :guest_dent, :old_wear, :buyout, :sale, :renewal, :refill, :shop_run, :insurer_call, :retitle,
]

claim every item: Item { form_items.has(item) == (item is not :custom(_)) }

pub fn Item.kind(self) -> Kind {
  match self {
    :sale => :income
    :renewal | :refill | :shop_run | :insurer_call | :retitle => :duty
    :custom(custom) => custom.kind.kind
    else => :cost
  }
}

// The label names the item where it stands alone, and the phrase names it inside a sentence.
table names_of(item: Item) -> (Str, Str) {
  :insurance      => ("Insurance premium", "the insurance premium")
  :registration   => ("Registration fee", "the registration fee")
  :fuel           => ("Fuel", "the fuel for an owner's trip")
  :ticket         => ("Ticket", "an owner's ticket")
  :service        => ("Routine service", "routine service")
  :breakdown      => ("Breakdown repair", "the repair after a breakdown")
  :tow            => ("Tow", "the tow after a breakdown")
  :misfuel        => ("Draining the tank", "a repair after an owner uses the wrong fuel")
  :deductible     => ("Deductible", "the deductible after an owner's crash")
  :premium_rise   => ("Rise in the premium", "a rise in the premium after a crash")
  :scratch        => ("Unexplained scratch", "damage that nobody can explain")
  :lost_key       => ("Replacement key", "a lost key")
  :guest_fuel     => ("Guest's fuel", "a guest's fuel")
  :guest_ticket   => ("Guest's ticket", "a guest's ticket")
  :guest_mess     => ("Cleaning", "cleaning up after a guest")
  :guest_dent     => ("Guest's dent", "damage done by a guest")
  :old_wear       => ("Worn-out part", "a part that wears out just after an owner moves away")
  :buyout         => ("Buyout", "buying out an owner who leaves")
  :sale           => ("Sale price", "the money from selling the car")
  :renewal        => ("Renewing on time", "renewing the insurance and registration")
  :refill         => ("Refilling the tank", "refilling the tank")
  :shop_run       => ("Taking it to the shop", "taking the car to the shop")
  :insurer_call   => ("Dealing with the insurer", "dealing with the insurer")
  :retitle        => ("Changing the title", "changing the title when an owner leaves")
  :custom(custom) => (custom.name, custom.name)
}

pub fn Item.label(self) -> Str { names_of(self).0 }
pub fn Item.phrase(self) -> Str { names_of(self).1 }

// The label as it begins a heading, a row or a sentence. Names aren't compared this way, since a
// capital can make two alike, as it does ı and i.
pub fn Item.capitalized_label(self) -> Text { capitalized(@label()) }

// What tells the item from all others in an element's id, or in a list to pick from.
pub fn Item.slug(self) -> Text {
  if self is :custom(custom) { "{custom.kind.name}-{codec.hex(custom.name)}" } else { @name }
}

// The larger cost that this one is a part of. An answer or an added term for that covers this too.
pub fn Item.whole(self) -> Item? {
  match self {
    :premium_rise => Item.insurance
    :misfuel => Item.breakdown
    else => none
  }
}

// These are owed even if the car never moves.
pub fn Item.is_standing_cost(self) -> Bool { self is :insurance | :premium_rise | :registration }

// Whether it's a guest's in any situation. A guest can also be the driver for other costs, such as
// the tow after their crash, and causes.stet says when.
pub fn Item.is_a_guests_own_cost(self) -> Bool {
  if self is :custom(custom) { return custom.kind == :guest_cost }
  self is :guest_fuel | :guest_ticket | :guest_mess | :guest_dent
}

// Whether the item comes from one outing, so that one owner had the car at the time.
pub fn Item.follows_an_outing(self) -> Bool {
  if self is :custom(custom) { return custom.kind is :trip_cost | :guest_cost | :trip_job }
  self is not :insurance | :registration | :service | :old_wear | :buyout | :sale | :renewal
    | :retitle
}

// A neighbor keeps one seat for as long as they're on the form, whatever their name or position.
pub const seat_count = 6

pub type Seat = Int where 0 <= it < seat_count

pub table Basis | phrase: Str {
  equally       | "equally"
  by_share      | "by ownership share"
  by_miles      | "by miles driven"
  by_money      | "by the money each put in"
}

// Who takes part in a split once an owner has moved away. In the `usual` circle, that depends on
// the answer about moving.
pub type Circle = usual | stayers | everyone

// What a driver pays before the rest of a bill is split, under `Party.driver_first`.
pub const driver_first_dollars = 500

// Who a term gives a cost or a duty to. The driver may be a guest, but the borrower is always the
// owner who had the car, or lent it.
pub type Party = split(Basis, Circle) | driver | driver_first | borrower | named(Seat) | turns

pub Party is Json

// Whether it makes sense to give this item to this party. Nobody knows who was driving when an
// unexplained scratch was made, for example, and a duty can't be split by miles.
pub fn Party.suits(self, item: Item) -> Bool {
  match self {
    :split(_, circle) => match item {
      :buyout => circle == :stayers
      _ if item.kind() == :income => circle == :everyone
      else => item.kind() == :cost
    }
    :driver | :driver_first =>
      item.kind() == :cost and item.follows_an_outing() and item != :scratch
    :borrower => item.follows_an_outing()
    :named(_) => item != :buyout and item.kind() != :income
    :turns => item.kind() == :duty
  }
}

// Nobody can be made to buy their own share from themselves.
claim every party: Party {
  if party.suits(:buyout) { party is :split(_, :stayers) }
}

// A line that the neighbors named can be given to just the same parties as this one of the form's.
spec fn model_for(kind: CustomKind) -> Item {
  match kind {
    :car_cost => :service
    :trip_cost => :ticket
    :guest_cost => :guest_ticket
    :job => :renewal
    :trip_job => :refill
    :income => :sale
  }
}

claim every party: Party {
  every custom: CustomItem {
    party.suits(:custom(custom)) == party.suits(model_for(custom.kind))
  }
}
