// The bar across the top, and what every screen shares.
import icons { Drawing, Icon }
import router
import widgets/dialog
import widgets/toasts
import widgets/tooltips
import ../draft
import ./links { editing_at }
import ./share_dialog { ShareDialog }

pub view Frame(children: view()) {
  var is_sharing = false

  live open_points = draft.results.gaps() + draft.results.contradictions()

  <div class="shell">
    <header>
      <a class="brand" href="/" aria-label="Shared Car Agreement">
        <Icon name={icons.car_front}/>
        <span class="wordmark">"Shared Car Agreement"</span>
      </a>
      <nav aria-label="Steps">
        <StepLink to="/neighbors" section="neighbors" icon={icons.users}>"Neighbors"</StepLink>
        <StepLink to="/questions" section="questions" icon={icons.list_checks}>
          "Questions"
        </StepLink>
        <StepLink to="/situations" section="situations" icon={icons.signpost}>
          "Situations"
          if @open_points > 0 and not draft.form.terms.all.is_empty() {
            <span class="badge warning" aria-label="{@open_points} open">"{@open_points}"</span>
          }
        </StepLink>
        <StepLink to="/agreement" section="agreement" icon={icons.scroll_text}>
          "Agreement"
        </StepLink>
      </nav>
      <div class="row tools">
        <button
          class="ghost icon"
          aria-label="Undo"
          data-tip="Undo"
          disabled={not draft.can_undo}
          on.click={retrace(:undo)}
        >
          <Icon name={icons.undo_2}/>
        </button>
        <button
          class="ghost icon"
          aria-label="Redo"
          data-tip="Redo"
          disabled={not draft.can_redo}
          on.click={retrace(:redo)}
        >
          <Icon name={icons.redo_2}/>
        </button>
        <button class="ghost" aria-label="Share" on.click={@is_sharing = true}>
          <Icon name={icons.share_2}/>
          <span class="wide-only">"Share"</span>
        </button>
      </div>
    </header>
    if draft.form.is_example {
      <p class="example-note">
        "This is the example, with somebody else's answers. "
        <button class="link" on.click={draft.start_afresh()}>"Start your own"</button>
      </p>
    }
    if draft.is_unreadable {
      <p class="alert warning unreadable" role="alert">
        "The form that was saved in this browser can't be read, so this one is blank."
      </p>
    }
    children()
    if @is_sharing { <ShareDialog on.close={@is_sharing = false}/> }
    <dialog.ConfirmDialog/>
    <toasts.ToastList/>
    <tooltips.Tooltips/>
  </div>
}

table Retracing | label: Str | opposite: Str {
  undo          | "Undo"     | "Redo"
  redo          | "Redo"     | "Undo"
}

// The screens for making and changing a situation hide the rest of the form, so a step there needs
// a notice. Only the latest shows, since a pile of them would cover the fields.
action retrace(way: Retracing) {
  restart if running

  before = copy draft.form
  if way == :undo { draft.step_back() } else { draft.step_forward() }
  editing = editing_at(router.segments()) else return
  is_this_one_changed = editing is :numbered(number)
    and draft.form.story_numbered(number) != before.story_numbered(number)

  notice = if is_this_one_changed {
    "{way.label} changed the form, including this situation. {way.opposite} brings back what was here."
  } else {
    "{way.label} changed the form, and not what you're typing here."
  }

  _ = await toasts.show_with_button(notice, "OK")
}

view StepLink(to: Href, section: Str, icon: Drawing, children: view()) {
  <a href={to} aria-current={if router.segments().first() == section { "page" }}>
    <Icon name={icon}/>
    children()
  </a>
}

pub view Nowhere() {
  <title>"Nothing here"</title>
  <main class="flow narrow">
    <h1>"There's nothing at this address"</h1>
    <p><a href="/">"Go back to the start"</a></p>
  </main>
}
