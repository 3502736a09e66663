// Fills a gap with a term for that one cost or duty.
import icons { Icon }
import widgets/dialog
import ../draft
import ../rules/items { Item }
import ../rules/terms { Addition, additions_for }
import ../rules/wording { sentence }

pub view AddTermButton(item: Item) {
  var is_open = false

  <button aria-label="Add a term for {item.phrase()}" on.click={@is_open = true}>
    <Icon name={icons.plus}/>
    "Add a term for just this"
  </button>
  if @is_open { <AddTermDialog item={item} on.close={@is_open = false}/> }
}

view AddTermDialog(item: Item, on.close) {
  var picked: Addition? = none

  fn add() {
    addition = copy (@picked else return)
    draft.change(form => form.adopt(:addition(addition)))
    on.close()
    Window.focus("finding-{item.name}")
  }

  <dialog.Dialog class="sentences" aria-label="Add a term" on.close={on.close()}>
    <form on.submit={add()}>
      <h2>"A term for {item.phrase()}"</h2>
      <fieldset>
        <legend>"Pick the sentence to put in the agreement."</legend>
        for i, addition in additions_for(item, draft.form.neighbors) key i {
          <label>
            <input
              type="radio"
              name="addition"
              checked={@picked == addition}
              on.change={@picked = addition}
            />
            {sentence(:addition(addition), draft.form.neighbors)}
          </label>
        }
      </fieldset>
      <footer>
        <button type="button" on.click={on.close()}>"Cancel"</button>
        <button class="primary" disabled={@picked is none}>"Add this term"</button>
      </footer>
    </form>
  </dialog.Dialog>
}
