// One question, with the sentence that each answer would put in the agreement.
import ../draft
import ../rules/options { Option, options_for }
import ../rules/questions { Question }
import ../rules/terms { Answer }
import ../rules/wording { sentence }
import ./links { question_id, stops }

pub view QuestionCard(question: Question, is_asked_for: Bool) {
  live given = draft.form.terms.answer_to(question)

  <fieldset
    id={question_id(question)}
    class="question"
    class.asked-for={is_asked_for}
    tabindex="-1"
  >
    <legend>{question.prompt}</legend>
    <div class="options">
      for option in options_for(question) {
        if option.names_someone() {
          <NamingOption option={option} given={@given}/>
        } else {
          <label class="option">
            <AnswerButton answer={Answer { option: option }} given={@given}/>
            <strong>{option.label}</strong>
            <span class="sentence">{option.sentence}</span>
          </label>
        }
      }
    </div>
    if @given is some(answer) {
      <Trouble answer={answer}/>
      <button
        class="link clear"
        aria-label="Clear the answer to: {question.prompt}"
        on.click={clear(answer)}
      >
        "Clear"
      </button>
    }
  </fieldset>
}

// Links back to the situations in which this answer contradicts another term.
view Trouble(answer: Answer) {
  live troubled = stops(draft.results).filter(
    stop => stop.outcome.findings.any(
      finding => finding.verdict == :contradiction
        and finding.standing().any(offer => offer.term == :answer(answer))
    )
  )

  if not @troubled.is_empty() {
    <div class="trouble">
      <strong class="danger">"This is part of a contradiction in:"</strong>
      for stop in @troubled {
        <a href={stop.address}>{stop.outcome.situation.title()}</a>
      }
    </div>
  }
}

// Each neighbor is an answer of their own, so that nobody is volunteered by default.
view NamingOption(option: Option, given: Answer?) {
  live people = draft.form.neighbors

  <div class="option naming">
    <strong>{option.label}</strong>
    <span class="sentence">
      if given is some(answer) and answer.option == option {
        {sentence(:answer(answer), @people)}
      } else {
        {option.sentence.replace("NAME", "____")}
      }
    </span>
    <div class="row">
      for neighbor in @people.all {
        <label class="person">
          <AnswerButton answer={Answer { option: option, keeper: neighbor.seat }} given={given}/>
          {neighbor.name()}
        </label>
      }
    </div>
  </div>
}

view AnswerButton(answer: Answer, given: Answer?) {
  <input
    type="radio"
    name="answer-{answer.option.question.name}"
    data-choice={answer.option}
    data-keeper={answer.keeper}
    checked={given == answer}
    on.change={choose(answer)}
  />
}

fn choose(answer: Answer) { draft.change(form => form.adopt(:answer(answer))) }

fn clear(answer: Answer) { draft.change(form => form.withdraw(:answer(answer))) }
