// The addresses that tie situations to questions.
import ../rules/custom { CustomStory }
import ../rules/questions { Question }
import ../rules/stories { Story, form_stories }
import ../rules/trial { Outcome, Trial }

// `from` is the story to offer a way back to.
pub view QuestionLink(question: Question, from: Story?) {
  address: Href = if from is some(story) {
    "/questions?topic={question.topic.name}&ask={question.name}&from={story.slug()}"
  } else {
    "/questions?topic={question.topic.name}&ask={question.name}"
  }

  <a class="question-link" href={address}>{question.prompt}</a>
}

pub fn story_address(story: Story) -> Href { "/situations/{story.slug()}" }

pub fn kept_address(index: Int) -> Href { "/situations/kept/{index + 1}" }

// A situation that's been tried, and where to see it.
pub data Stop { key position: Int, address: Href, outcome: Outcome }

pub fn Stop.is_kept(self) -> Bool { @position >= form_stories.size and @custom() is none }

pub fn Stop.custom(self) -> CustomStory? {
  if @outcome.situation.story is :custom(custom) { custom } else { none }
}

pub fn stops(trial: Trial) -> List<Stop> {
  var found = List<Stop>()
  for position, outcome in trial.stories {
    found.push(Stop { position, address: story_address(outcome.situation.story), outcome })
  }

  for index, outcome in trial.what_ifs {
    found.push(Stop { position: found.size, address: kept_address(index), outcome })
  }

  for outcome in trial.customs {
    address = story_address(outcome.situation.story)
    found.push(Stop { position: found.size, address, outcome })
  }

  found
}

// The story that an address names, as it was tried.
pub fn stop_named(slug: Str, trial: Trial) -> Stop? {
  stops(trial)
    .first_where(stop => not stop.is_kept() and stop.outcome.situation.story.slug() == slug)
}
