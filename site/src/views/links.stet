// The addresses and element ids that more than one file needs. Each address has to fit the `at` of
// its screen. The fixed address of a step, such as "/agreement", is written in its links instead,
// where `stet check` sees that a screen has it.
import ../rules/custom { CustomStory }
import ../rules/items { Item }
import ../rules/questions { Question, Topic }
import ../rules/stories { Story }
import ../rules/trial { Outcome, Trial }

pub fn finding_id(item: Item) -> HtmlName { "finding-{item.slug()}" }

pub fn question_id(question: Question) -> HtmlName { "question-{question.name}" }

pub const own_terms_id: HtmlName = "own-terms"

pub fn own_terms_address(topic: Topic) -> Href { "/questions?topic={topic.name}#{own_terms_id}" }

pub fn shared_link(origin: Str, code: Str) -> Text { "{origin}/shared#{code}" }

// `from` is the story to offer a way back to.
pub view QuestionLink(question: Question, from: Story?) {
  address: Href = if from is some(story) {
    "/questions?topic={question.topic.name}&ask={question.name}&from={slug_of(story)}"
  } else {
    "/questions?topic={question.topic.name}&ask={question.name}"
  }

  <a class="question-link" href={address}>{question.prompt}</a>
}

const custom_prefix = "ours-"

// What an address calls the story.
fn slug_of(story: Story) -> Text {
  if story is :custom(custom) { "{custom_prefix}{custom.number}" } else { story.name }
}

pub fn is_custom_slug(slug: Str) -> Bool { slug.starts_with(custom_prefix) }

pub fn story_address(story: Story) -> Href { "/situations/{slug_of(story)}" }

pub fn kept_address(index: Int) -> Href { "/situations/kept/{index + 1}" }

// Which of the neighbors' own situations the editor is for.
pub type Editing = new | numbered(Int)

pub fn editor_address(editing: Editing) -> Href {
  match editing {
    :new => "/situations/new"
    :numbered(number) => "/situations/change/{number}"
  }
}

// Reads back the path of an `editor_address`, and is none for any other screen's.
pub fn editing_at(segments: [Text]) -> Editing? {
  match segments {
    ["situations", "new"] => Editing.new
    ["situations", "change", number] => Editing.numbered(try number.to_int())
    else => none
  }
}

// A situation that's been tried, and where to see it. `is_kept` marks a kept version of a story.
pub data Stop { key position: Int, address: Href, outcome: Outcome, is_kept: Bool = false }

pub fn Stop.custom(self) -> CustomStory? {
  if @outcome.situation.story is :custom(custom) { custom } else { none }
}

pub fn stops(trial: Trial) -> List<Stop> {
  var found = List<Stop>()
  for position, outcome in trial.stories {
    found.push(Stop { position, address: story_address(outcome.situation.story), outcome })
  }

  for index, outcome in trial.what_ifs {
    found.push(Stop { position: found.size, address: kept_address(index), outcome, is_kept: true })
  }

  for outcome in trial.customs {
    address = story_address(outcome.situation.story)
    found.push(Stop { position: found.size, address, outcome })
  }

  found
}

// The story that an address names, as it was tried.
pub fn stop_named(slug: Str, trial: Trial) -> Stop? {
  stops(trial)
    .first_where(stop => not stop.is_kept and slug_of(stop.outcome.situation.story) == slug)
}
