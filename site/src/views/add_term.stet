// Fills a gap with a term for that one cost or duty, and changes one that's there.
import icons { Icon }
import widgets/dialog
import ../draft
import ../rules/items { Item }
import ../rules/terms { Addition, Term, additions_for }
import ../rules/wording { sentence }
import ./links { finding_id }

pub view AddTermButton(item: Item) {
  var is_open = false

  <button aria-label="Add a term for {item.phrase()}" on.click={@is_open = true}>
    <Icon name={icons.plus}/>
    "Add a term for just this"
  </button>
  if @is_open { <AddTermDialog item={item} on.close={@is_open = false}/> }
}

// A term for a line that the neighbors named is under none of the questions' topics, so it's
// changed or taken out where it's tried.
pub view TermControls(addition: Addition) {
  var is_open = false

  fn take_out() {
    term = Term.addition(addition)
    draft.change(form => form.withdraw(term))
    Window.focus(finding_id(addition.item))
  }

  <div class="row">
    <button aria-label="Change the term for {addition.item.phrase()}" on.click={@is_open = true}>
      "Change the term"
    </button>
    <button
      class="ghost danger"
      aria-label="Take out the term for {addition.item.phrase()}"
      on.click={take_out()}
    >
      "Take it out"
    </button>
  </div>
  if @is_open {
    <AddTermDialog item={addition.item} given={addition} on.close={@is_open = false}/>
  }
}

// Where a term for the item counts that the neighbors might not expect.
table reach_of(item: Item) -> Str? {
  :custom(_) => "It serves every situation that has this line."
  :insurance => "It counts for any rise in the premium too."
  :breakdown => "It counts in every situation, whatever caused the breakdown, even the wrong fuel."
  :tow       => "It counts in every situation, whatever caused the breakdown."
  else       => none
}

view AddTermDialog(item: Item, given: Addition? = none, on.close) {
  var picked: Addition? = given

  live purpose = if given is none { "Add a term" } else { "Change a term" }

  fn add() {
    addition = copy (@picked else return)
    draft.change(form => form.adopt(:addition(addition)))
    on.close()
    Window.focus(finding_id(item))
  }

  <dialog.Dialog class="sentences" aria-label={@purpose} on.close={on.close()}>
    <form on.submit={add()}>
      <h2>"A term for {item.phrase()}"</h2>
      if reach_of(item) is some(reach) { <p class="muted">{reach}</p> }
      <fieldset>
        <legend>"Pick the sentence to put in the agreement."</legend>
        for i, addition in additions_for(item, draft.form.neighbors) key i {
          <label>
            <input
              type="radio"
              name="addition"
              checked={@picked == addition}
              on.change={@picked = addition}
            />
            {sentence(:addition(addition), draft.form.neighbors)}
          </label>
        }
      </fieldset>
      <footer>
        <button type="button" on.click={on.close()}>"Cancel"</button>
        <button class="primary" disabled={@picked == given}>
          if given is none { "Add this term" } else { "Use this term" }
        </button>
      </footer>
    </form>
  </dialog.Dialog>
}
