// A new name or kind for a line that the neighbors named, and what it makes of a story or a term.
import ./custom { CustomStory }
import ./items { CustomItem, CustomKind, Item }
import ./stories { Line }
import ./terms { Addition, Term }

// The kinds that a line can be corrected to, its own among them. No story then needs a new bill,
// or a new answer about a guest.
pub table kinds_like(kind: CustomKind) -> List<CustomKind> {
  :car_cost or :trip_cost => [:car_cost, :trip_cost]
  :job or :trip_job       => [:job, :trip_job]
  :guest_cost             => [:guest_cost]
  :income                 => [:income]
}

pub data Correction { was: CustomItem, now: CustomItem } where kinds_like(was.kind).has(now.kind)

pub fn Correction.reversed(self) -> Correction { Correction { was: @now, now: @was } }

pub fn Correction.of_item(self, item: Item) -> Item {
  if item == :custom(@was) { :custom(@now) } else { item }
}

pub fn Correction.of_story(self, story: CustomStory) -> CustomStory {
  CustomStory {
    ..story,
    lines: story.lines.map(line => Line { ..line, item: @of_item(line.item) }),
  }
}

// Whether the term still makes sense. Nobody was driving, for example, if a cost isn't from a trip.
pub fn Correction.fits(self, term: Term) -> Bool {
  if term is :addition(added) { added.party.suits(@of_item(added.item)) } else { true }
}

pub fn Correction.of_term(self, term: Term) -> Term {
  :addition(added) = term else return term
  :addition(Addition { ..added, item: @of_item(added.item) })
}
