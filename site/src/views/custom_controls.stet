// The buttons that add, change and remove the neighbors' own situations.
import icons { Icon }
import router
import widgets/toasts
import ../draft
import ../rules/custom { StoryNumber, custom_items, max_custom_stories }
import ../rules/form { Form }
import ../rules/wording { listed }
import ./links { editor_address }

pub view AddStoryButton() {
  <div class="row">
    if draft.form.free_number() is none {
      <small class="muted">
        "You have {max_custom_stories} situations of your own. Remove one to make room for another."
      </small>
    } else {
      <a class="button" href={editor_address(:new)}>
        <Icon name={icons.plus}/>"Add a situation of your own"
      </a>
    }
  </div>
}

pub view StoryButtons(number: StoryNumber) {
  <div class="row">
    <a class="button" href={editor_address(:numbered(number))}>
      <Icon name={icons.pencil}/>"Change this situation"
    </a>
    <button class="ghost danger" aria-label="Remove this situation" on.click={remove(number)}>
      "Remove"
    </button>
  </div>
}

fn remove(number: StoryNumber) {
  change_stories(form => form.remove_story(number))
  router.push("/situations")
}

// Makes the change as one step to undo, and says which lines and terms went with it.
pub fn change_stories(make_change: pure fn(edit Form)) {
  before = copy draft.form
  draft.change(make_change)
  left = custom_items(draft.form.custom_stories)
  gone = custom_items(before.custom_stories).filter(item => not left.has(item))
  if gone.is_empty() { return }

  // The first name begins the sentence.
  names = listed(["“{gone[0].capitalized_label()}”"] + gone[1..].map(item => "“{item.phrase()}”"))
  terms = gone.count(item => before.terms.all.any(term => term.speaks_to(item)))
  (are, they_are) = if gone.size == 1 { ("is", "it's") } else { ("are", "they're") }
  ending: Text = match terms {
    0 => ""
    1 if gone.size > 1 => ", and the term for one of them has been taken out too"
    1 => ", and its term has been taken out too"
    else => ", and their terms have been taken out too"
  }

  toasts.show(
    "{names} {are} in no situation now, so {they_are} off the list{ending}.",
    duration: 10s,
  )
}
