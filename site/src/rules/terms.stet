// The terms that neighbors can agree to. Each comes from one thing that they selected or wrote.
import json { Json }
import ./causes { Causes }
import ./correction { Correction }
import ./custom { CustomStory }
import ./items { Basis, Circle, Item, Party, Seat }
import ./neighbors { Neighbors }
import ./options { Option, covers }
import ./questions { Question, Topic }

// The option that was picked for a question. `keeper` is the neighbor whom it names, if any.
pub data Answer { option: Option, keeper: Seat? = none }
  where option.names_someone() == (keeper is not none)

// Saved forms and links have the older name, so it has to stay in those. It isn't a `Ruling`.
pub Answer is Json { option as "choice" }

// A term for a single cost or duty, which fills a gap between the answers.
pub data Addition { item: Item, party: Party } where party.suits(item)

fn Addition.covers(self, item: Item) -> Bool { item == @item or item.whole() == @item }

// The terms to offer for a gap.
pub fn additions_for(item: Item, neighbors: Neighbors) -> List<Addition> {
  circle: Circle = match item {
    :buyout => :stayers
    _ if item.kind() == :income => :everyone
    else => :usual
  }

  splits = [Basis.equally, :by_share, :by_miles].map(basis => Party.split(basis, circle))
  by_name = neighbors.all.map(neighbor => Party.named(neighbor.seat))
  parties = splits + [:driver, :driver_first, :borrower, :turns] + by_name
  parties.filter(party => party.suits(item)).map(party => Addition { item, party })
}

pub const max_words_size = 2000

pub type Words = Text where 1 <= it.size <= max_words_size

// A term in the neighbors' own words. The form can't read those, so no situation relies on one.
pub data Writing { topic: Topic, words: Words }

pub type Term = answer(Answer) | addition(Addition) | writing(Writing)

// The neighbors' decision that for one item, one term applies and another doesn't. The screens and
// README.md call this a choice, and saved forms have them as `rulings`.
pub data Ruling { item: Item, winner: Term, loser: Term }

pub Ruling is Json
pub Term is Json

// Whether the term says who answers for this item, though it may leave it out in some situations.
pub fn Term.speaks_to(self, item: Item) -> Bool {
  // Only its own added term speaks to a line that the neighbors named.
  claim if item is :custom(_) { result == (self is :addition(added) and added.item == item) }

  // An added term speaks to its own item and the parts of that, and to nothing else.
  claim if self is :addition(added) {
    result
      == (added.item == item
        or (added.item, item) is (:insurance, :premium_rise) | (:breakdown, :misfuel))
  }

  match self {
    :answer(answer) => covers(answer.option, item)
    :addition(addition) => addition.covers(item)
    :writing(_) => false
  }
}

pub fn Term.excepts_mistakes(self) -> Bool {
  self is :answer(answer) and answer.option.excepts_mistakes()
}

// Whether the term's own exception keeps it from a line with these causes.
pub fn Term.leaves_out(self, causes: Causes) -> Bool {
  @excepts_mistakes() and causes.mistake is not none
}

// Who the term gives this item to, or none if it says nothing about it.
pub fn Term.party_for(self, item: Item) -> Party? {
  claim (result is not none) == @speaks_to(item)
  claim if result is some(party) { party.suits(item) }

  match self {
    :answer(answer) if not covers(answer.option, item) => none
    :answer(answer) => if answer.keeper is some(seat) {
      Party.named(seat)
    } else {
      answer.option.party()
    }
    :addition(addition) if addition.covers(item) => addition.party
    else => none
  }
}

// Whoever a term gives a cost to gets its parts too, be it an answer or an added term. A rise is
// part of the premium, and the wrong fuel is a breakdown that a driver's mistake caused.
pub proof fn a_term_covers_the_parts(term: Term) {
  claim if term.speaks_to(:insurance) {
    term.party_for(:premium_rise) == term.party_for(:insurance)
  }

  claim if term.speaks_to(:breakdown) and not term.excepts_mistakes() {
    term.party_for(:misfuel) == term.party_for(:breakdown)
  }
}

pub fn Term.question(self) -> Question? {
  if self is :answer(answer) { answer.option.question } else { none }
}

// The neighbor whom the term gives something to by name.
pub fn Term.named_seat(self) -> Seat? {
  match self {
    :answer(answer) => answer.keeper
    :addition(Addition { party: :named(seat), .. }) => seat
    else => none
  }
}

// Whether it's for a line that the neighbors named, which none of their stories has.
pub fn Term.is_stranded(self, stories: [CustomStory]) -> Bool {
  claim result
    == (self is :addition(added) and added.item is :custom(_) and every story in stories {
      every line in story.lines { line.item != added.item }
    })

  self is :addition(addition)
    and addition.item is :custom(_)
    and not stories.any(story => story.has(addition.item))
}

// A second answer to a question takes the place of the first, as a second addition for an item
// does.
pub fn Term.competes_with(self, other: Term) -> Bool {
  match (self, other) {
    (:answer(a), :answer(b)) => a.option.question == b.option.question
    (:addition(a), :addition(b)) => a.item == b.item
    (:writing(a), :writing(b)) => a == b
    else => false
  }
}

// All that the neighbors have agreed to. Only the methods here can change it, and each claims just
// what it adds and takes away.
pub type Terms { pub readonly all: List<Term> = [], pub readonly rulings: List<Ruling> = [] }
  // No question has two answers.
  // allow(slow-guard): An agreement has a few dozen terms.
  claim every later in 0..@all.size {
    every earlier in 0..later { not @all[earlier].competes_with(@all[later]) }
  }
  // A ruling never outlives either of the terms that it was about.
  // allow(slow-guard): An agreement has a few dozen terms.
  claim every ruling in @rulings { @all.has(ruling.winner) and @all.has(ruling.loser) }
  // A ruling is between terms that both cover its item, so the one that wins has something to say.
  // allow(slow-guard): An agreement has a few dozen terms.
  claim every ruling in @rulings {
    ruling.winner.speaks_to(ruling.item) and ruling.loser.speaks_to(ruling.item)
  }
  // Rulings can't go round in a circle, since whatever wins an item never loses it.
  // allow(slow-guard): An agreement has a few dozen terms.
  claim every a in @rulings {
    every b in @rulings { a.item != b.item or a.winner != b.loser }
  }

pub Terms is Json

// Nothing is selected for the neighbors in advance.
pub fn Terms.new() -> Terms {
  claim result.all.is_empty() and result.rulings.is_empty()

  Terms {}
}

pub fn Terms.option_for(self, question: Question) -> Option? { @answer_to(question)?.option }

pub fn Terms.answer_to(self, question: Question) -> Answer? {
  // It's the neighbors' own answer, and is none only if they gave none.
  claim if result is some(answer) {
    @all.has(:answer(answer)) and answer.option.question == question
  }

  claim (result is none) == @all.all(term => term.question() != question)

  for term in @all {
    if term is :answer(answer) and answer.option.question == question { return answer }
  }

  none
}

pub fn Terms.is_overruled(self, term: Term, item: Item) -> Bool {
  @rulings.any(ruling => ruling.item == item and ruling.loser == term)
}

// Whether the rulings are just those from before whose terms are both still here.
pub spec fn Terms.has_what_remains_of(self, before: [Ruling]) -> Bool {
  @rulings.all(ruling => before.has(ruling)) and every ruling in before {
    @rulings.has(ruling) == (@all.has(ruling.winner) and @all.has(ruling.loser))
  }
}

// Keeps the terms that pass a test, and the rulings between those.
fn Terms.keep_only(edit self, is_kept: pure fn(Term) -> Bool) {
  @all.retain(term => is_kept(term))
  @rulings.retain(ruling => is_kept(ruling.winner) and is_kept(ruling.loser))
}

pub fn Terms.adopt(edit self, term: Term) {
  claim @all.has(term)
  claim every other in @all { other == term or (old @all).has(other) }
  claim every other in old @all { other.competes_with(term) or @all.has(other) }
  claim @has_what_remains_of(old @rulings)

  if @all.has(term) { return }
  @keep_only(other => not other.competes_with(term))
  @all.push(term)
}

pub fn Terms.withdraw(edit self, term: Term) {
  claim @all == (old @all).filter(other => other != term)
  claim @has_what_remains_of(old @rulings)

  @keep_only(other => other != term)
}

pub fn Terms.withdraw_naming(edit self, seat: Seat) {
  claim @all == (old @all).filter(term => term.named_seat() != seat)
  claim @has_what_remains_of(old @rulings)

  @keep_only(term => term.named_seat() != seat)
}

pub fn Terms.withdraw_stranded(edit self, stories: [CustomStory]) {
  claim @all == (old @all).filter(term => not term.is_stranded(stories))
  claim @has_what_remains_of(old @rulings)

  @keep_only(term => not term.is_stranded(stories))
}

// Each term keeps its place. No ruling has to change, since a line that the neighbors named has
// only the one term.
pub fn Terms.correct(edit self, correction: Correction) {
  proved require correction.now == correction.was
    or not @all.any(term => term.speaks_to(:custom(correction.now)))
  claim @all == (old @all).map(term => correction.of_term(term))
  claim @rulings == old @rulings

  @all = @all.map(term => correction.of_term(term))
}

// Whether these are different terms of the agreement, which all cover the item. One may have been
// withdrawn in another tab since the neighbors were asked.
pub fn Terms.can_rule(self, item: Item, winner: Term, losers: [Term]) -> Bool {
  @all.has(winner)
    and winner.speaks_to(item)
    and losers.all(loser => loser != winner and @all.has(loser) and loser.speaks_to(item))
}

// The rulings about other items are left alone, and this item has one for each loser.
pub spec fn ruled(before: [Ruling], item: Item, winner: Term, losers: [Term]) -> [Ruling] {
  before.filter(ruling => ruling.item != item) + losers.map(loser => Ruling { item, winner, loser })
}

// Decides an item afresh, or does nothing if there's no such choice to make.
pub fn Terms.rule(edit self, item: Item, winner: Term, losers: [Term]) {
  claim @all == old @all
  claim if old @can_rule(item, winner, losers) {
    @rulings == ruled(old @rulings, item, winner, losers)
      and not @is_overruled(winner, item)
      and losers.all(loser => @is_overruled(loser, item))
  } else {
    @rulings == old @rulings
  }

  claim every ruling in @rulings {
    (old @rulings).has(ruling)
      or (ruling.item == item and ruling.winner == winner and losers.has(ruling.loser))
  }

  if not @can_rule(item, winner, losers) { return }
  @rulings.retain(ruling => ruling.item != item)
  @rulings.append(losers.map(loser => Ruling { item, winner, loser }))
}

pub fn Terms.reopen(edit self, item: Item) {
  claim @all == old @all
  claim @rulings == (old @rulings).filter(ruling => ruling.item != item)

  @rulings.retain(ruling => ruling.item != item)
}
