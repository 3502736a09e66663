import ../rules/custom { story_with }
import ../rules/form { ready_form }
import ../rules/stories { cast }
import ../rules/trial { run }

fn segments_of(address: Href) -> List<Text> {
  "{address}".split('/').list()[1..].map(it => Text(it))
}

test "an editor's address reads back as what's being edited, and no other screen's does" {
  for editing in [Editing.new, :numbered(1), :numbered(20)] {
    expect editing_at(segments_of(editor_address(editing))) == editing
  }

  others: List<Href> = [
    "/situations", "/situations/change/x", story_address(:crash), kept_address(0),
  ]
  for address in others { expect editing_at(segments_of(address)) is none }
}

test "only a version is a kept stop, though it's just like its story" {
  var form = ready_form()
  form.put_story(story_with([:tow]))
  form.keep(cast(:crash, 0, none))
  expect stops(run(form))[14..].map(stop => ("{stop.address}", stop.is_kept)) == [
    ("/situations/sale", false),
    ("/situations/kept/1", true),
    ("/situations/ours-1", false),
  ]
}

expect "{own_terms_address(:fuel)}" == "/questions?topic=fuel#own-terms"
