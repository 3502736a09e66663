// Corrects the name or the kind of a line that the neighbors named.
import icons { Icon }
import widgets/dialog
import ../draft
import ../rules/correction { CorrectionField, correction_for, kinds_like }
import ../rules/items { CustomItem, CustomKind }
import ../rules/refusal { Refusal }
import ./advice { Advice }
import ./links { finding_id }

pub view CorrectLineButton(line: CustomItem) {
  var is_open = false

  <div>
    <button class="ghost" aria-label="Correct this line: {line.name}" on.click={@is_open = true}>
      <Icon name={icons.pencil}/>"Correct this line"
    </button>
  </div>
  if @is_open {
    <CorrectLineDialog line={line} on.close={@is_open = false}/>
  }
}

fn id_of(field: CorrectionField) -> HtmlName { "correction-{field.name}" }

view CorrectLineDialog(line: CustomItem, on.close) {
  var name: Text = line.name
  var kind: CustomKind = line.kind
  var refusal: Refusal<CorrectionField>? = none

  live kinds = kinds_like(line.kind)

  fn save() {
    correction = correction_for(line, @name, @kind, draft.form) catch refused {
      Window.focus(id_of(refused.field))
      @refusal = refused

      // The advice is under its field, and may be longer than the rest of a phone's screen.
      await next_draw()
      Window.scroll_to(id_of(refused.field))
      return
    }

    draft.correct(correction)
    on.close()
    Window.focus(finding_id(:custom(correction.now)))
  }

  <dialog.Dialog aria-label="Correct a line" on.close={on.close()}>
    <form on.submit={await save()}>
      <h2>"Correct “{line.name}”"</h2>
      <p class="muted">"It changes in every situation that has this line, and in its term."</p>
      <label>
        "Name"
        <input
          id={id_of(:name)}
          aria-label="Name"
          autocomplete="off"
          autocapitalize="none"
          value={@name}
          on.input={
            @name = value
            @refusal = none
          }
        />
        <Advice field={:name} refusal={@refusal}/>
        <small>"Type it as it goes in the middle of a sentence."</small>
      </label>
      if @kinds.size == 1 {
        <p class="muted">"Its kind is “{line.kind.label}”, which can't be changed."</p>
      } else {
        <label>
          "Kind"
          <select
            id={id_of(:kind)}
            aria-label="Kind"
            value={@kind}
            on.change={
              @kind = value
              @refusal = none
            }
          >
            for option in @kinds { <option value={option.name}>{option.label}</option> }
          </select>
          <Advice field={:kind} refusal={@refusal}/>
        </label>
      }
      <footer>
        <button type="button" on.click={on.close()}>"Cancel"</button>
        <button class="primary">"Save the correction"</button>
      </footer>
    </form>
  </dialog.Dialog>
}
