// The second step: the questions, a topic at a time.
import icons { Icon }
import widgets/tabs
import ../draft
import ../rules/questions { Question, Topic }
import ./frame { Frame }
import ./question_card { QuestionCard }

pub fn link_to(question: Question) -> Href {
  "/questions?topic={question.topic.name}&ask={question.name}"
}

// `ask` is the question that a link has led to.
pub view QuestionsScreen(
  edit topic: Topic = :ownership,
  edit ask: Question? = none,
) at "/questions" in Frame {
  task show_the_question {
    restart on @ask

    question = @ask else return
    Window.scroll_to("question-{question.name}")
    Window.focus("question-{question.name}")
  }

  fn turn_to(next: Topic) {
    (@topic, @ask) = (next, none)
    Window.scroll("html", 0, 0)
  }

  <title>"{@topic.title} · Shared Car Agreement"</title>
  <main class="flow">
    <tabs.Tabs
      id="topics"
      aria-label="Topics"
      items={Topic.all}
      selected={@topic}
      on.select={turn_to(value)}
    >
      view label(topic) { <TopicLabel topic={topic}/> }
    </tabs.Tabs>
    <tabs.Panel id="topics">
      <div class="topic">
        <div class="questions">
          <hgroup>
            <h1 id="topic-title" tabindex="-1">{@topic.title}</h1>
            <p>{@topic.intro}</p>
          </hgroup>
          for question in @topic.questions() {
            <QuestionCard question={question} is_asked_for={question == @ask}/>
          }
          <footer class="row">
            if Topic.all.get(Int(@topic) + 1) is some(next) {
              <button
                class="primary end"
                on.click={
                  turn_to(next)
                  Window.focus("topic-title")
                }
              >
                "Next: {next.title}"
                <Icon name={icons.arrow_right}/>
              </button>
            }
          </footer>
        </div>
      </div>
    </tabs.Panel>
  </main>
}

view TopicLabel(topic: Topic) {
  asked = topic.questions()
  answered = asked.count(question => draft.form.terms.answer_to(question) is not none)

  {topic.title}
  <small class="count" class.success={answered == asked.size}>"{answered}/{asked.size}"</small>
}
