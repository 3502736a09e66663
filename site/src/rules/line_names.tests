import ../golden/old_files { overlaps_file }
import ./correction { as_named, correction_for, refusal_to_correct }
import ./form { form_with, with_sample_items }
import ./items { permit, sample_items, tolls }
import ./sharing { from_file }
import ./sketch { Field, listed_row, new_row, refusal_of, sketch_of, with_rows }

test "neither of the form's names for a cost or duty can be taken, however it's typed" {
  for item in form_items {
    for name in [item.label(), item.phrase()] {
      typed = "{name.upper_ascii().replace(" ", "\u{A0}")}\u{200E}"
      expect refusal_of(with_rows([new_row(typed)])) == Refusal {
        field: :name(0),
        advice: "The form already uses “{typed}” for a cost or duty.",
      }
    }
  }
}

test "nor can one of ours, whether it's on the form or in the same story" {
  taken = Refusal { field: Field.name(0), advice: "You already use “tolls” for a cost or duty." }
  for name in ["tolls", " TOLLS "] {
    expect refusal_of(with_rows([new_row(name, kind: :trip_cost)])) == taken
  }

  expect refusal_of(with_rows([new_row("café"), new_row("CAFE\u{301}", kind: :job)]))?.field
    == :name(1)
  expect refusal_of(with_rows([listed_row(tolls), new_row("toll")])) is none
}

// Ways to write a name that a reader would take for the same one.
fn spellings_of(name: Str) -> List<Text> {
  words = name.lower_ascii().split(' ').list().map(word => Text(word))
  bare = (if words[0] is "the" | "a" | "an" { words[1..] } else { words[..] }).join(" ")
  ["", "the ", "a ", "an ", "The\u{A0}", "AN  \u{200E}", "the a "].flat_map(
    article => ["'", "’", "‘", "ʼ", "′", "`", "´", "＇"].map(
      mark => "{article}{bare.replace("'", mark)}"
    )
  )
}

test "no spelling of a name that's in use can be a new line's, or a correction of another" {
  set_time_limit(120s)
  form = with_sample_items(form_with([]))
  item = each(form_items + sample_items)
  other = if item == permit { tolls } else { permit }
  for name in Set.of(spellings_of(item.label()) + spellings_of(item.phrase())) {
    expect (name, refusal_of(with_rows([new_row(name)]))?.field) == (name, :name(0))
    expect (name, refusal_to_correct(other, name, :car_cost, form)?.field) == (name, :name)

    // A line of ours can be corrected to any spelling of its own name.
    if item is :custom(custom) {
      expect refusal_to_correct(item, name, custom.kind, form) is none
    }
  }
}

test "nor can two new lines in one story be spellings of one name" {
  for name in spellings_of("Ben's wax") {
    expect (name, refusal_of(with_rows([new_row("the Ben’s wax"), new_row(name)]))?.field)
      == (name, :name(1))
  }
}

test "only a whole word at the start is an article" {
  for name in ["theft", "the towing", "atow", "then tow", "tow a", "the", "a", "guests fuel"] {
    expect (name, refusal_of(with_rows([new_row("an"), new_row(name)]))) == (name, none)
  }
}

test "names that we already have can be picked together and corrected, however alike they are" {
  form = from_file(overlaps_file) else panic("it should open")
  story = form.custom_stories[1]
  expect sketch_of(story).finish(form) == story
  expect with_rows(sketch_of(story).rows.reversed()).finish(form).lines == story.lines.reversed()
  for item in custom_items(form.custom_stories) {
    for name in [Text(item.label()), item.capitalized_label(), "wax"] {
      expect form.can_correct(correction_for(as_named(item), name, :trip_cost, form))
    }
  }

  // They can't be given another name that's in use, or be brought back once they've gone.
  expect refusal_to_correct(story.lines[0].item, "a permit", :car_cost, form)?.field == :name
  expect refusal_of(with_rows([listed_row(story.lines[2].item)]))?.field == :pick(0)
}
