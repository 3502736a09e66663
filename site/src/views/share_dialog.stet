// Passing the form to a neighbor, keeping it in a file, and starting over.
import browser
import icons { Icon }
import router
import uploads
import widgets/dialog
import ../draft
import ../rules/form { Form }
import ../rules/sharing
import ./links { shared_link }

pub view ShareDialog(on.close) {
  var notice = ""

  action copy_link() {
    skip if running

    link = shared_link(window.origin, sharing.to_code(draft.form))
    was_copied = await Clipboard.write(link)
    @notice = if was_copied {
      "Copied the link."
    } else {
      "This browser wouldn't copy it. Save a file instead."
    }
  }

  action open_file(file: File) {
    skip if running

    text = if Files.size(file) <= sharing.max_bytes { await Files.read_text(file) } else { none }
    form = sharing.from_file(text else "") else {
      @notice = "That isn't a file that this page saved, or it's been damaged."
      return
    }

    await switch_to(form, "Open this file?")
  }

  fn switch_to(take form: Form, question: Str) {
    if not await draft.replace_with(form, question) { return }
    router.push("/neighbors")
    await on.close()
  }

  <dialog.Dialog aria-label="Share and save" on.close={on.close()}>
    <div class="stack">
      <h2>"Share and save"</h2>
      <p>
        "A link holds a copy of the whole form, with its names and amounts. It won't follow later changes, so send a new one after each round."
      </p>
      <div class="row">
        <button class="primary" on.click={copy_link()}>
          <Icon name={icons.link}/>"Copy a link"
        </button>
        <button on.click={Files.download(File([sharing.to_file(draft.form)], "shared-car.json"))}>
          "Save a file"
        </button>
        <uploads.FileButton
          accept=".json"
          multiple={false}
          on.files={for file in value { open_file(file) }}
        >
          "Open a file"
        </uploads.FileButton>
      </div>
      <p role="status">{@notice}</p>
      <div class="row">
        <button
          class="ghost danger"
          disabled={draft.is_blank}
          on.click={await switch_to(Form.blank(), "Start over with a blank form?")}
        >
          "Start over"
        </button>
        <button class="end" on.click={on.close()}>"Close"</button>
      </div>
    </div>
  </dialog.Dialog>
}
