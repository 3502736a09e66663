// The form that the neighbors are working on, which is saved in the browser. Other files can read
// it, and change it only through the functions here.
import router
import storage
import extra/undo
import widgets/dialog
import ./rules/correction { Correction }
import ./rules/example { example_form }
import ./rules/form { Form }
import ./rules/trial
import ./sketches

// Undo would otherwise erase what was done in another tab.
live store =
  storage.slot("shared-car", Form.blank(), area: :unsent, on.outside_change: forget_history())

var history = undo.History<Form>.new(max_steps: 200)

// The corrections that Undo or Redo could make. The history has only the form, and half-made
// situations have to follow those too.
var corrections = List<Correction>()

// The form as it was before the step that's still being made, which isn't in the history yet.
var before_step: Form? = none
live has_open_step = @before_step is some(before) and before != @form

pub live form = @store.value
pub live results = trial.run(@form)
pub live is_blank = @form == Form.blank()
pub live is_unreadable = @store.is_unreadable
pub live can_undo = @history.can_undo() or @has_open_step
pub live can_redo = @history.can_redo() and not @has_open_step

pub fn change(make_change: pure fn(edit Form)) {
  end_step()
  add_to_step(make_change)
  end_step()
}

// Saves a change at once, as part of a longer step to undo, such as the keys of one entry.
pub fn add_to_step(make_change: pure fn(edit Form)) {
  if @before_step is none { @before_step = @store.value }
  @store.change(it => make_change(edit it))
}

pub fn end_step() {
  if @before_step.take() is some(before) and before != @store.value { @history.record(before) }
}

pub fn correct(correction: Correction) {
  if not @form.can_correct(correction) { return }
  change(it => it.correct(correction))
  sketches.follow(correction)
  @corrections.extend([correction, correction.reversed()])
}

// Asks first if there's anything to lose, and gives false if the neighbors keep what they have.
pub fn replace_with(take other: Form, question: Str) -> Bool {
  if not @is_blank and @form != example_form() and @form != other {
    detail = "That takes the place of the form that's in this browser now."
    is_sure =
      await dialog.confirm(question, detail: detail, accept: "Replace it", is_destructive: true)
    if not is_sure { return false }
  }

  change(it => it = copy other)
  true
}

pub action start_afresh() {
  skip if running

  if await replace_with(Form.blank(), "Start with a blank form?") { router.push("/neighbors") }
}

pub fn step_back() {
  end_step()
  var shown = copy @store.value
  if @history.undo(edit shown) { return_to(shown) }
}

pub fn step_forward() {
  end_step()
  var shown = copy @store.value
  if @history.redo(edit shown) { return_to(shown) }
}

fn return_to(shown: Form) {
  if @corrections.first_where(it => leads_to(shown, it)) is some(correction) {
    sketches.follow(correction)
  }

  @store.set(shown)
}

fn leads_to(shown: Form, correction: Correction) -> Bool {
  var corrected = copy @store.value
  corrected.correct(correction)
  corrected == shown
}

fn forget_history() {
  @history.clear()
  @corrections.clear()
  @before_step = none
}
