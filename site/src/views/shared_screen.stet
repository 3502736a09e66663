// Where a neighbor's link leads. Nothing in this browser changes until they ask.
import router
import ../draft
import ../rules/form { Form }
import ../rules/sharing
import ../rules/wording { listed }
import ./frame { Frame }
import ./street { Street }

pub view SharedScreen() at "/shared" in Frame {
  live sent = sharing.from_code(router.fragment())

  <title>"A shared form · Shared Car Agreement"</title>
  <main class="flow narrow">
    if @sent is some(form) {
      <Street neighbors={form.neighbors}></Street>
      <h1>"You've been sent a form"</h1>
      <p>
        "It's for {listed(form.neighbors.all.map(neighbor => neighbor.name()))}, and has {(form.terms.all.size + form.terms.rulings.size).with_noun("term", "terms")} so far."
      </p>
      <div><button class="primary" on.click={await open(form)}>"Open it"</button></div>
    } else {
      <h1>"This link can't be read"</h1>
      <p>"It may have been cut short on its way here. Ask for it again, or for a saved file."</p>
    }
  </main>
}

fn open(take form: Form) {
  if await draft.replace_with(form, "Open the form that you were sent?") {
    router.replace("/agreement")
  }
}
