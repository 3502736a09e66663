// The people who share the car.
import json { Json }
import unicode
import ./items { Seat, seat_count }
import ./money { Usd }
import ./names { looks_blank, name_key }

pub const min_neighbors = 2
pub const max_name_length = 40

pub type Contribution = Usd where 0 <= it <= 1_000_000
pub type Miles = Int where 0 <= it <= 20_000

pub const contribution_advice = "Enter dollars and cents from 0 to 1,000,000."
pub const miles_advice = "Enter whole miles from 0 to 20,000."

// A figure that's left blank is none, so that it's asked for and never taken to be zero.
pub data Details { name: Text = "", paid_in: Contribution? = none, monthly_miles: Miles? = none }

pub data Neighbor { key seat: Seat, details: Details = Details {} }

pub fn Neighbor.has_name(self) -> Bool { not looks_blank(@details.name) }

pub fn Neighbor.name(self) -> Text {
  if @has_name() { unicode.trim(@details.name) } else { "Neighbor {@seat + 1}" }
}

pub type Neighbors { pub readonly all: List<Neighbor> }
  where min_neighbors <= all.size <= seat_count
  claim every later in 0..@all.size {
    every earlier in 0..later { @all[earlier].seat != @all[later].seat }
  }

pub Neighbors is Json

pub fn Neighbors.four() -> Neighbors {
  Neighbors {
    all: [Neighbor { seat: 0 }, Neighbor { seat: 1 }, Neighbor { seat: 2 }, Neighbor { seat: 3 }],
  }
}

pub fn Neighbors.has(self, seat: Seat) -> Bool { @all.any(neighbor => neighbor.seat == seat) }

pub fn Neighbors.at(self, seat: Seat) -> Neighbor? {
  @all.first_where(neighbor => neighbor.seat == seat)
}

pub fn Neighbors.name(self, seat: Seat) -> Text { @at(seat)?.name() else "A former neighbor" }

pub fn Neighbors.can_add(self) -> Bool { @all.size < seat_count }
pub fn Neighbors.can_remove(self) -> Bool { @all.size > min_neighbors }

pub fn Neighbors.add(edit self) {
  if not @can_add() { return }
  for seat in 0..seat_count {
    if not @has(seat) { return @all.push(Neighbor { seat }) }
  }
}

pub fn Neighbors.remove(edit self, seat: Seat) {
  if not @can_remove() { return }
  position = @all.find_where(neighbor => neighbor.seat == seat) else return
  _ = @all.remove(position)
}

pub fn Neighbors.change(edit self, seat: Seat, change: pure fn(edit Details)) {
  position = @all.find_where(neighbor => neighbor.seat == seat) else return
  var details = @all[position].details
  change(edit details)
  @all[position] = Neighbor { seat, details }
}

// What the car cost, as far as anyone has said.
pub fn Neighbors.price(self) -> Usd { @all.sum(neighbor => Usd(neighbor.details.paid_in else 0)) }

pub fn Neighbors.has_namesake(self, neighbor: Neighbor) -> Bool {
  wanted = name_key(neighbor.name())
  @all.any(other => other.seat != neighbor.seat and name_key(other.name()) == wanted)
}

// An agreement has to make clear who is who.
pub fn Neighbors.can_be_told_apart(self) -> Bool {
  @all.all(neighbor => neighbor.has_name() and not @has_namesake(neighbor))
}
