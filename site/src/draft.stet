// The form that the neighbors are working on, which is saved in the browser. Other files can read
// it, and change it only through the functions here.
import router
import storage
import extra/undo
import widgets/dialog
import ./rules/example { example_form }
import ./rules/form { Form }
import ./rules/trial

// Undo would otherwise erase what was done in another tab.
live store =
  storage.slot("shared-car", Form.blank(), area: :unsent, on.outside_change: forget_history())

var history = undo.History<Form>.new(max_steps: 200)

// The field that was changed last, so that a burst of typing in it is one step to undo.
var typing_in: Text? = none

pub live form = @store.value
pub live results = trial.run(@form)
pub live is_blank = @form == Form.blank()
pub live is_unreadable = @store.is_unreadable
pub live can_undo = @history.can_undo()
pub live can_redo = @history.can_redo()

pub fn change(make_change: pure fn(edit Form), field: Text? = none) {
  before = copy @store.value
  @store.change(it => make_change(edit it))
  if @store.value == before { return }
  if field is none or field != @typing_in { @history.record(before) }
  @typing_in = field
}

// Asks first if there's anything to lose, and gives false if the neighbors keep what they have.
pub fn replace_with(take other: Form, question: Str) -> Bool {
  if not @is_blank and @form != example_form() and @form != other {
    detail = "That takes the place of the form that's in this browser now."
    is_sure =
      await dialog.confirm(question, detail: detail, accept: "Replace it", is_destructive: true)
    if not is_sure { return false }
  }

  change(it => it = copy other)
  true
}

pub action start_afresh() {
  skip if running

  if await replace_with(Form.blank(), "Start with a blank form?") { router.push("/neighbors") }
}

pub fn step_back() {
  var shown = copy @store.value
  if @history.undo(edit shown) { restore(shown) }
}

pub fn step_forward() {
  var shown = copy @store.value
  if @history.redo(edit shown) { restore(shown) }
}

fn restore(version: Form) {
  @store.set(version)
  @typing_in = none
}

fn forget_history() {
  @history.clear()
  @typing_in = none
}
