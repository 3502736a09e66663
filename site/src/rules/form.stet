// Everything that the neighbors have entered. This is what's saved and shared.
import json { Json }
import ./correction { Correction }
import ./custom { CustomStory, StoryNumber, max_custom_stories }
import ./items { Item, Seat }
import ./line_names { saved_names_differ }
import ./neighbors { Details, Neighbors }
import ./stories { Situation }
import ./terms { Term, Terms, ruled }

// `what_ifs` are the neighbors' versions of the form's stories, and `custom_stories` are the ones
// that they made up, in the order made. `is_example` marks a form that began as the example, whose
// answers were somebody else's.
pub type Form {
  pub car: Text,
  pub readonly neighbors: Neighbors,
  pub readonly terms: Terms,
  pub readonly what_ifs: List<Situation>,
  pub readonly is_example: Bool = false,
  pub readonly custom_stories: List<CustomStory> = [],
}
  // Nothing is left to someone who isn't on the form.
  claim every term in @terms.all { is_within(term.named_seat(), @neighbors) }
  claim every it in @what_ifs {
    @neighbors.has(it.driver) and is_within(it.mover, @neighbors)
  }
  // Only the form's stories have versions.
  claim every it in @what_ifs { it.story is not :custom(_) }
  // No two of the neighbors' stories have one number, which also keeps them within their limit.
  // allow(slow-guard): There are only 20 numbers, so a longer list is soon refused.
  claim every later in 0..@custom_stories.size {
    every earlier in 0..later {
      @custom_stories[earlier].number != @custom_stories[later].number
    }
  }
  // A term for a line that they named is about one thing, which is in one of their stories.
  claim @custom_stories.is_empty() or saved_names_differ(@custom_stories)
  claim every term in @terms.all { not term.is_stranded(@custom_stories) }
  // Nothing else that's done, such as removing a neighbor, touches their stories.
  claim every method except [put_story, remove_story, correct] {
    @custom_stories == old @custom_stories
  }
  // No method, even one that's added later, brings in a term or a choice as a side effect. A
  // correction only rewords one, as its own claims say.
  claim every method except [adopt, correct] { @terms.all.all(term => (old @terms.all).has(term)) }
  claim every method except [rule] {
    @terms.rulings.all(ruling => (old @terms.rulings).has(ruling))
  }
  // However much of the example is changed, it's still the example.
  claim every method { @is_example or not old @is_example }

pub Form is Json

fn is_within(seat: Seat?, neighbors: Neighbors) -> Bool {
  if seat is some(taken) { neighbors.has(taken) } else { true }
}

pub fn Form.blank() -> Form {
  claim result.terms.all.is_empty() and result.terms.rulings.is_empty()
  claim not result.is_example

  Form { car: "", neighbors: Neighbors.four(), terms: Terms(), what_ifs: [] }
}

pub fn Form.mark_as_example(edit self) {
  claim @is_example and @terms == old @terms

  @is_example = true
}

pub fn Form.add_neighbor(edit self) {
  claim @terms == old @terms

  @neighbors.add()
}

pub fn Form.change_neighbor(edit self, seat: Seat, change: pure fn(edit Details)) {
  claim @terms == old @terms

  // Nobody else's name or figures change.
  claim every other in old @neighbors.all { other.seat == seat or @neighbors.all.has(other) }

  @neighbors.change(seat, change)
}

// A job that was the neighbor's by name becomes a gap again, and isn't passed to someone else.
pub fn Form.remove_neighbor(edit self, seat: Seat) {
  claim if old @neighbors.can_remove() {
    not @neighbors.has(seat)
      and @terms.all == (old @terms.all).filter(term => term.named_seat() != seat)
      and @terms.has_what_remains_of(old @terms.rulings)
  } else {
    self == old self
  }

  // The kept situations that the neighbor isn't in stay as they were told, once each and in their
  // order, and there are no others.
  spec others = (old @what_ifs).filter(
    was => was.mover != seat and (was.driver != seat or not was.story.mentions_driver())
  )
  claim if old @neighbors.can_remove() {
    @what_ifs.size == others.size and every i, now in @what_ifs { now.reads_as(others[i]) }
  }

  if not @neighbors.can_remove() { return }
  @terms.withdraw_naming(seat)
  @neighbors.remove(seat)
  @what_ifs = @what_ifs.filter_map(situation => situation.without(seat, @neighbors))
}

pub fn Form.adopt(edit self, term: Term) {
  claim @terms.all.has(term)
    == (is_within(term.named_seat(), @neighbors) and not term.is_stranded(@custom_stories))
  claim every other in @terms.all { other == term or (old @terms.all).has(other) }
  claim every other in old @terms.all { other.competes_with(term) or @terms.all.has(other) }
  claim @terms.has_what_remains_of(old @terms.rulings)
  claim @differs_only_in_terms(old self)

  // The neighbors never lose what they wrote, or an answer or added term about something else.
  claim every other in old @terms.all {
    @terms.all.has(other) or match other {
      :answer(lost) => term is :answer(given) and given.option.question == lost.option.question
      :addition(lost) => term is :addition(added) and added.item == lost.item
      :writing(_) => false
    }
  }

  if term.is_stranded(@custom_stories) { return }
  if is_within(term.named_seat(), @neighbors) { @terms.adopt(term) }
}

pub fn Form.withdraw(edit self, term: Term) {
  claim @terms.all == (old @terms.all).filter(other => other != term)
  claim @terms.has_what_remains_of(old @terms.rulings)
  claim @differs_only_in_terms(old self)

  @terms.withdraw(term)
}

pub fn Form.rule(edit self, item: Item, winner: Term, losers: [Term]) {
  claim @terms.all == old @terms.all
  claim if old @terms.can_rule(item, winner, losers) {
    @terms.rulings == ruled(old @terms.rulings, item, winner, losers)
  } else {
    @terms.rulings == old @terms.rulings
  }

  claim @differs_only_in_terms(old self)

  @terms.rule(item, winner, losers)
}

pub fn Form.reopen(edit self, item: Item) {
  claim @terms.all == old @terms.all
  claim @terms.rulings == (old @terms.rulings).filter(ruling => ruling.item != item)
  claim @differs_only_in_terms(old self)

  @terms.reopen(item)
}

pub spec fn Form.differs_only_in_terms(self, other: Form) -> Bool {
  @car == other.car
    and @neighbors == other.neighbors
    and @what_ifs == other.what_ifs
    and @is_example == other.is_example
    and @custom_stories == other.custom_stories
}

pub fn Form.has_cast_of(self, situation: Situation) -> Bool {
  @neighbors.has(situation.driver) and is_within(situation.mover, @neighbors)
}

pub fn Form.keep(edit self, situation: Situation) {
  claim @terms == old @terms
  claim @what_ifs.has(situation) == (@has_cast_of(situation) and situation.story is not :custom(_))
  claim every other in old @what_ifs { @what_ifs.has(other) }

  if situation.story is :custom(_) { return }
  if @has_cast_of(situation) and not @what_ifs.has(situation) { @what_ifs.push(situation) }
}

pub fn Form.forget(edit self, situation: Situation) {
  claim @terms == old @terms
  claim @what_ifs == (old @what_ifs).filter(other => other != situation)

  @what_ifs.retain(other => other != situation)
}

pub fn Form.story_numbered(self, number: Int) -> CustomStory? {
  @custom_stories.first_where(story => story.number == number)
}

// The number for a new story, or none if there's no room for one.
pub fn Form.free_number(self) -> StoryNumber? {
  claim if result is some(number) { @custom_stories.all(story => story.number != number) }

  for number in 1..=max_custom_stories {
    if @custom_stories.all(story => story.number != number) { return number }
  }

  none
}

// A changed story keeps its place, and a new one goes last.
fn with_story(stories: [CustomStory], story: CustomStory) -> List<CustomStory> {
  if stories.all(other => other.number != story.number) { return stories + [story] }
  stories.map(other => if other.number == story.number { story } else { other })
}

// Adds a story, or changes the one with its number. It does nothing if one of its names is taken,
// as it may have been in another tab since the neighbors were asked.
pub fn Form.put_story(edit self, story: CustomStory) {
  claim if saved_names_differ(with_story(old @custom_stories, story)) {
    @custom_stories.has(story) and @lost_only_what_is_stranded(old self)
  } else {
    self == old self
  }

  // The other stories stay as they were.
  claim every other in old @custom_stories {
    other.number == story.number or @custom_stories.has(other)
  }

  claim every other in @custom_stories { other == story or (old @custom_stories).has(other) }

  stories = with_story(@custom_stories, story)
  if not saved_names_differ(stories) { return }
  @terms.withdraw_stranded(stories)
  @custom_stories = stories
}

pub fn Form.remove_story(edit self, number: StoryNumber) {
  claim @custom_stories == (old @custom_stories).filter(story => story.number != number)
  claim @lost_only_what_is_stranded(old self)

  @custom_stories.retain(story => story.number != number)
  if not saved_names_differ(@custom_stories) { panic("removing a story brings in no name") }
  @terms.withdraw_stranded(@custom_stories)
}

// Whether all is as it was but the stories, and the terms for lines that are in none of them now.
pub spec fn Form.lost_only_what_is_stranded(self, before: Form) -> Bool {
  @terms.all == before.terms.all.filter(term => not term.is_stranded(@custom_stories))
    and @terms.has_what_remains_of(before.terms.rulings)
    and @car == before.car
    and @neighbors == before.neighbors
    and @what_ifs == before.what_ifs
}

// Whether the line is in a story, and would still be told from every other and fit its term.
pub fn Form.can_correct(self, correction: Correction) -> Bool {
  (was, now) = (Item.custom(correction.was), Item.custom(correction.now))

  @custom_stories.any(story => story.has(was))
    and (now == was or not @custom_stories.any(story => story.has(now)))
    and @terms.all.all(term => correction.fits(term))
    and saved_names_differ(@custom_stories.map(story => correction.of_story(story)))
}

// Corrects a line in every story that has it and in its term, or else does nothing.
pub fn Form.correct(edit self, correction: Correction) {
  claim if old @can_correct(correction) {
    @is_corrected_from(old self, correction)
  } else {
    self == old self
  }

  // No story is left with the old line, and none of the others is merged with it.
  spec was = Item.custom(correction.was)
  spec now = Item.custom(correction.now)
  claim if old @can_correct(correction) and was != now {
    every i, story in @custom_stories {
      not story.has(was) and story.has(now) == (old @custom_stories)[i].has(was)
    }
  }

  if not @can_correct(correction) { return }
  @terms.correct(correction)
  @custom_stories = @custom_stories.map(story => correction.of_story(story))
}

// Whether all is as it was, and in its place, but that the line and its term have the new name and
// kind.
pub spec fn Form.is_corrected_from(self, before: Form, correction: Correction) -> Bool {
  before.can_correct(correction)
    and @car == before.car
    and @neighbors == before.neighbors
    and @what_ifs == before.what_ifs
    and @terms.rulings == before.terms.rulings
    and @terms.all.size == before.terms.all.size
    and @custom_stories.size == before.custom_stories.size
    and (every i, term in before.terms.all { correction.turns_term(term, @terms.all[i]) })
    and every i, story in before.custom_stories {
      correction.turns_story(story, @custom_stories[i])
    }
}
