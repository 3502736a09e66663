// Puts terms and shares into sentences. The form and the agreement both get their words here, so
// what's selected in one is what's printed in the other.
import ./items { Item, Kind, Party, Seat, driver_first_dollars }
import ./money { Split, Usd, dollars }
import ./neighbors { Neighbors }
import ./reading { Assignment }
import ./terms { Term }

pub fn sentence(term: Term, neighbors: Neighbors) -> Text {
  claim if term is :writing(writing) { result == writing.words }
  claim if term is :answer(answer) and answer.keeper is none { result == answer.option.sentence }

  match term {
    :answer(answer) => if answer.keeper is some(seat) {
      answer.option.sentence.replace("NAME", neighbors.name(seat))
    } else {
      answer.option.sentence
    }
    :addition(addition) => added_sentence(addition.item, addition.party, neighbors)
    :writing(writing) => writing.words
  }
}

fn added_sentence(item: Item, party: Party, neighbors: Neighbors) -> Text {
  answers_for =
    "{if item.kind() == :duty { "is responsible for" } else { "pays for" }} {item.phrase()}"
  divided = if item.kind() == :income { item.phrase() } else { "the cost of {item.phrase()}" }
  match party {
    :split(basis, :usual) => "We split {divided} {basis.phrase}."
    :split(basis, :stayers) => "The owners who haven't moved away split {divided} {basis.phrase}."
    :split(basis, :everyone) =>
      "All owners, even one who has moved away, split {divided} {basis.phrase}."
    :driver => "Whoever was driving {answers_for}."
    :driver_first => "Whoever was driving pays the first ${driver_first_dollars} of {divided}. We split the rest equally."
    :borrower => "The owner who had the car {answers_for}."
    :named(seat) => "{neighbors.name(seat)} {answers_for}."
    :turns => "We take turns {item.phrase()}."
  }
}

// One payer's part of a bill. `seat` is none for a guest.
pub data Portion { seat: Seat?, name: Text, amount: Usd }

pub spec fn is_share_of(portion: Portion, split: Split, neighbors: Neighbors) -> Bool {
  any i in 0..split.shares.size {
    portion.amount == split.shares[i]
      and if i < neighbors.all.size {
        portion.seat == neighbors.all[i].seat and portion.name == neighbors.all[i].name()
      } else {
        portion.seat is none and portion.name == "The guest"
      }
  }
}

// The shares that aren't zero, with whose they are.
pub fn portions(split: Split, neighbors: Neighbors) -> List<Portion> {
  // No cent is lost between the split and the list that people read.
  claim result.sum(portion => portion.amount.units) == split.bill.units

  // Each amount is shown against the one whose share it is.
  claim every portion in result { is_share_of(portion, split, neighbors) }

  var found = List<Portion>()
  for position, amount in split.shares {
    invariant found.sum(portion => portion.amount.units)
      == split.shares[..position].sum(share => share.units)

    if amount == 0 { continue }
    payer = neighbors.all.get(position)
    found.push(Portion { seat: payer?.seat, name: payer?.name() else "The guest", amount })
  }

  found
}

// Says who pays or does what, as in "Ana pays $5.00 and Ben pays $4.99."
pub fn describe(assignment: Assignment, kind: Kind, neighbors: Neighbors) -> Text {
  match assignment {
    :job(seat) => "{neighbors.name(seat)} does it."
    :turns => "Whoever's turn it is does it."
    :shares(split) if split.bill == 0 => "There's nothing to pay."
    :shares(split) => {
      verb = if kind == :income { "gets" } else { "pays" }
      var parts = List<Text>()
      for portion in portions(split, neighbors) {
        who = if portion.seat is none and not parts.is_empty() { "the guest" } else { portion.name }
        parts.push("{who} {verb} {dollars(portion.amount)}")
      }

      "{listed(parts)}."
    }
  }
}

// Joins words as a sentence would, as in "Ana, Ben and Cleo".
pub fn listed(words: [Text]) -> Text {
  last = words.last() else return ""
  if words.size == 1 { last } else { "{words[..words.size - 1].join(", ")} and {last}" }
}

// Refers to terms by their numbers, as in "term 8" or "terms 5 and 9".
pub fn cited(numbers: [Int]) -> Text {
  "{if numbers.size == 1 { "term" } else { "terms" }} {listed(numbers.map(number => "{number}"))}"
}

// Puts a sentence after words that may be the neighbors' own, and so be empty or have no full stop.
pub fn followed_by(words: Str, next: Str) -> Text {
  if words.is_empty() { return next }
  is_ended = [".", "!", "?", "…", "。"].any(
    mark => ["", "\"", "”", "'", "’", ")"].any(closer => words.ends_with("{mark}{closer}"))
  )
  "{words}{if is_ended { "" } else { "." }} {next}"
}
