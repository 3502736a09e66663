// The second step: the questions, a topic at a time.
import icons { Icon }
import widgets/tabs
import ../draft
import ../rules/questions { Question, Topic }
import ../rules/trial { Outcome }
import ./frame { Frame }
import ./links { Stop, question_id, stop_named, stops }
import ./situation_card { SituationCard }
import ./status { OutcomeBadges }
import ./own_terms { OwnTerms }
import ./question_card { QuestionCard }

// `ask` is the question that a link has led to, and `from` names the story that the link was in.
pub view QuestionsScreen(
  edit topic: Topic = :ownership,
  edit ask: Question? = none,
  from: Text = "",
) at "/questions" in Frame {
  task show_the_question {
    restart on @ask

    question = @ask else return
    Window.scroll_to(question_id(question))
    Window.focus(question_id(question))
  }

  fn turn_to(next: Topic) {
    (@topic, @ask) = (next, none)
    Window.scroll("html", 0, 0)
  }

  <title>"{@topic.title} · Shared Car Agreement"</title>
  <main class="flow">
    <tabs.Tabs
      id="topics"
      aria-label="Topics"
      items={Topic.all}
      selected={@topic}
      on.select={turn_to(value)}
    >
      view label(topic) { <TopicLabel topic={topic}/> }
    </tabs.Tabs>
    <tabs.Panel id="topics">
      <div class="topic">
        <div class="questions">
          <hgroup>
            <h1 id="topic-title" tabindex="-1">{@topic.title}</h1>
            <p>{@topic.intro}</p>
          </hgroup>
          for question in @topic.questions() {
            <QuestionCard question={question} is_asked_for={question == @ask}/>
          }
          <OwnTerms topic={@topic}/>
          <footer class="row">
            if Topic.all.get(Int(@topic) + 1) is some(next) {
              <button
                class="primary end"
                on.click={
                  turn_to(next)
                  Window.focus("topic-title")
                }
              >
                "Next: {next.title}"
                <Icon name={icons.arrow_right}/>
              </button>
            } else {
              <a class="button primary end" href="/situations">
                "Next: the situations" <Icon name={icons.arrow_right}/>
              </a>
            }
          </footer>
        </div>
        <HowItPlays topic={@topic}/>
      </div>
    </tabs.Panel>
    if stop_named(from, draft.results) is some(stop) { <WayBack stop={stop}/> }
  </main>
}

// A story that the neighbors made up has no topic, so it goes beside the questions that it links
// to.
fn is_about(outcome: Outcome, topic: Topic) -> Bool {
  if outcome.situation.story.topic() is some(own_topic) { return own_topic == topic }
  outcome.findings.any(finding => finding.questions.any(question => question.topic == topic))
}

view HowItPlays(topic: Topic) {
  <aside aria-labelledby="how-it-plays">
    <h2 id="how-it-plays">"How your answers play out"</h2>
    <ul>
      for stop in stops(draft.results) if is_about(stop.outcome, topic) {
        <SituationCard stop={stop} tells_story={false}/>
      }
    </ul>
  </aside>
}

view TopicLabel(topic: Topic) {
  asked = topic.questions()
  answered = asked.count(question => draft.form.terms.answer_to(question) is not none)

  {topic.title}
  <small class="count" class.success={answered == asked.size}>"{answered}/{asked.size}"</small>
}

// This stays in sight, so that the neighbors can watch the situation change as they answer.
view WayBack(stop: Stop) {
  <div class="way-back row">
    <a href={stop.address}>
      <Icon name={icons.arrow_left}/>"Back to “{stop.outcome.situation.title()}”"
    </a>
    <span class="row" role="status"><OutcomeBadges outcome={stop.outcome}/></span>
  </div>
}
