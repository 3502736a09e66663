// The first screen, which shows what the form is for by way of one contradiction.
import icons { Icon }
import router
import ../draft
import ../rules/example { example_form }
import ../rules/form { Form }
import ../rules/trial { run }
import ../rules/wording { sentence }
import ./frame { Frame }
import ./shares { Assigned }
import ./status { Badge, icon_for }
import ./street { Street }

pub view WelcomeScreen() at "/" in Frame {
  <title>"Shared Car Agreement"</title>
  <main class="flow">
    <div class="hero">
      <div class="pitch">
        <h1>"Have the argument before you buy the car."</h1>
        <p>
          "Answer some questions with your neighbors. We'll run your answers through fifteen awkward situations, find the bills and the jobs that nobody has accepted, and write up what you decide."
        </p>
        <div class="row">
          <button class="primary" on.click={begin()}>
            if draft.is_blank or draft.form.is_example {
              "Start your agreement"
            } else {
              "Go on with your agreement"
            }
            <Icon name={icons.arrow_right}/>
          </button>
          <button on.click={open_example()}>"Try the example"</button>
        </div>
        <small class="muted">
          "It all stays in this browser. This is a form, and not legal advice."
        </small>
      </div>
      <Teaser form={example_form()}/>
    </div>
    <ol class="promises">
      <li>
        <h2>"Every cent is accounted for"</h2>
        "In each situation, the shares of a cost add up to the whole bill."
      </li>
      <li>
        <h2>"You make the choices"</h2>
        "When two answers assign a cost differently, the form won't pick one for you."
      </li>
      <li>
        <h2>"No small print"</h2>"The agreement has only the terms that you selected or wrote."
      </li>
    </ol>
  </main>
}

fn begin() {
  if draft.form.is_example { draft.start_afresh() } else { router.push("/neighbors") }
}

action open_example() {
  skip if running

  if await draft.replace_with(example_form(), "Open the example?") { router.push("/situations") }
}

// This is the example's own outcome, worked out as any other is.
view Teaser(form: Form) {
  outcome = copy run(form).of_story(:dent_after_move)
  (situation, dent) = (outcome.situation, outcome.findings[0])

  <figure class="card teaser">
    <Street neighbors={form.neighbors} driver={situation.driver} mover={situation.mover}>
      <Icon name={icon_for(situation.story)}/>
    </Street>
    <figcaption>{situation.tell(form.neighbors)} <b>" Who pays?"</b></figcaption>
    <div><Badge status={:contradiction}/></div>
    for i, offer in dent.offers key i {
      <div class="offer">
        <q>{sentence(offer.term, form.neighbors)}</q>
        if offer.reading is :assigns(assignment, _) {
          <Assigned assignment={assignment} neighbors={form.neighbors}/>
        }
      </div>
    }
  </figure>
}
