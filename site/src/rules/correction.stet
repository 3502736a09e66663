// A new name or kind for a line that the neighbors named, and what it makes of a story or a term.
import ./custom { CustomStory, custom_items }
import ./form { Form }
import ./items { CustomItem, CustomKind, Item }
import ./line_names { check_new_name, is_same_saved_name, name_in }
import ./refusal { Refusal }
import ./stories { Line }
import ./terms { Addition, Term }
import ./wording { sentence }

// The kinds that a line can be corrected to, its own among them. No story then needs a new bill,
// or a new answer about a guest.
pub table kinds_like(kind: CustomKind) -> List<CustomKind> {
  :car_cost or :trip_cost => [:car_cost, :trip_cost]
  :job or :trip_job       => [:job, :trip_job]
  :guest_cost             => [:guest_cost]
  :income                 => [:income]
}

pub data Correction { was: CustomItem, now: CustomItem } where kinds_like(was.kind).has(now.kind)

pub type CorrectionField = name | kind

// Makes the correction that was typed, or fails with the first thing that's wrong.
pub fn correction_for(was: CustomItem, typed: Str, kind: CustomKind, form: Form) -> Correction {
  require kinds_like(was.kind).has(kind)

  name = name_in(typed, CorrectionField.name)

  // A line can always keep the name that it has, in any capitals.
  if not is_same_saved_name(name, was.name) {
    others = custom_items(form.custom_stories).filter(other => other != :custom(was))
    check_new_name(name, CorrectionField.name, others)
  }

  correction = Correction { was, now: CustomItem { name, kind } }
  if form.terms.all.first_where(term => not correction.fits(term)) is some(term) {
    fail Refusal {
      field: CorrectionField.kind,
      advice: "Your term “{sentence(term, form.neighbors)}” only makes sense after a trip. Change that term or take it out, and then correct the kind.",
    }
  }

  correction
}

pub fn Correction.reversed(self) -> Correction { Correction { was: @now, now: @was } }

pub fn Correction.of_item(self, item: Item) -> Item {
  if item == :custom(@was) { :custom(@now) } else { item }
}

pub fn Correction.of_story(self, story: CustomStory) -> CustomStory {
  CustomStory {
    ..story,
    lines: story.lines.map(line => Line { ..line, item: @of_item(line.item) }),
  }
}

// Whether the term still makes sense. Nobody was driving, for example, if a cost isn't from a trip.
pub fn Correction.fits(self, term: Term) -> Bool {
  if term is :addition(added) { added.party.suits(@of_item(added.item)) } else { true }
}

pub fn Correction.of_term(self, term: Term) -> Term {
  :addition(added) = term else return term
  :addition(Addition { ..added, item: @of_item(added.item) })
}

// These say what a correction may change, apart from the code that makes it.
pub spec fn Correction.turns_line(self, before: Line, after: Line) -> Bool {
  after.figure == before.figure
    and if before.item == :custom(@was) { after.item == :custom(@now) } else { after == before }
}

pub spec fn Correction.turns_story(self, before: CustomStory, after: CustomStory) -> Bool {
  after.number == before.number
    and after.title == before.title
    and after.words == before.words
    and after.guest_pays == before.guest_pays
    and after.lines.size == before.lines.size
    and every i, line in before.lines { @turns_line(line, after.lines[i]) }
}

pub spec fn Correction.turns_term(self, before: Term, after: Term) -> Bool {
  if before is :addition(was) and was.item == :custom(@was) {
    after is :addition(now) and now.item == :custom(@now) and now.party == was.party
  } else {
    after == before
  }
}
