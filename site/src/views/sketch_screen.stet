// Where the neighbors make up a situation, or change one that they made.
import icons { Icon }
import router
import ../draft
import ../rules/custom { CustomStory, max_custom_stories, max_lines }
import ../rules/refusal { Refusal }
import ../rules/sketch { Field, Row, Sketch, sketch_of }
import ../sketches
import ./advice { Advice }
import ./custom_controls { change_stories }
import ./entries { has_decimal_comma }
import ./frame { Frame }
import ./links { story_address }
import ./situation_screen { Gone }
import ./sketch_row { RowFields, id_of }

pub view NewStoryScreen() at "/situations/new" in Frame {
  if draft.form.free_number() is none {
    <main class="flow narrow">
      <h1>"You have {max_custom_stories} situations of your own"</h1>
      <p>
        "Remove one to make room for another. " <a href="/situations">"See all the situations"</a>
      </p>
    </main>
  } else {
    <Editor original={none}/>
  }
}

pub view ChangeStoryScreen(number: Int) at "/situations/change/{number}" in Frame {
  if draft.form.story_numbered(number) is some(story) {
    <Editor original={story}/>
  } else {
    <Gone/>
  }
}

view Editor(original: CustomStory?) {
  var refusal: Refusal<Field>? = none

  // Changes that were typed for another story with this number aren't carried over to this one.
  live sketch = sketches.unfinished.first_where(it => it.original == original)
    else if original is some(story) { sketch_of(story) } else { Sketch {} }
  live heading = if original is none { "A situation of your own" } else { "Change your situation" }

  fn enter(take changed: Sketch) {
    @refusal = none
    sketches.hold(changed)
  }

  fn change_rows(make_change: pure fn(edit List<Row>)) {
    var rows = copy @sketch.rows
    make_change(edit rows)
    enter(Sketch { ..@sketch, rows })
  }

  fn add_row() {
    change_rows(rows => rows.push(Row {}))
    Window.focus(id_of(:pick(@sketch.rows.size - 1)))
  }

  fn save() {
    story = @sketch.finish(draft.form, has_decimal_comma: has_decimal_comma()) catch refused {
      Window.focus(id_of(refused.field))
      @refusal = refused
      return
    }

    sketches.discard(copy original)
    change_stories(form => form.put_story(story))
    router.return_to(story_address(:custom(story)))
  }

  fn cancel() {
    sketches.discard(copy original)
    router.return_to(
      if original is some(story) { story_address(:custom(story)) } else { "/situations" }
    )
  }

  <title>"{@heading} · Shared Car Agreement"</title>
  <main class="flow narrow">
    <hgroup>
      <h1>{@heading}</h1>
      <p>"It's tried like the others, with each of you having the car and each moved away."</p>
    </hgroup>
    <form on.submit={save()}>
      <label>
        "Title"
        <input
          id={id_of(:title)}
          aria-label="Title"
          autocomplete="off"
          value={@sketch.title}
          on.input={enter(Sketch { ..@sketch, title: value })}
        />
        <Advice field={:title} refusal={@refusal}/>
      </label>
      <label>
        "Story, if you like"
        <textarea
          id={id_of(:words)}
          aria-label="Story, if you like"
          value={@sketch.words}
          on.input={enter(Sketch { ..@sketch, words: value })}
        ></textarea>
        <Advice field={:words} refusal={@refusal}/>
        <small>"The page adds who had the car, and who has moved away."</small>
      </label>
      <div id={id_of(:lines)} class="rows" role="group" aria-label="Costs and duties" tabindex="-1">
        <h2>"Costs and duties"</h2>
        <Advice field={:lines} refusal={@refusal}/>

        // The rows are drawn afresh when one goes, or the next would inherit its button, and the
        // rest of a double click.
        for position, row in @sketch.rows key (position, @sketch.rows.size) {
          <RowFields
            row={row}
            position={position}
            pickable={@sketch.pickable_items(position, draft.form)}
            refusal={@refusal}
            on.change={change_rows(rows => rows[position] = copy value)}
            on.remove={change_rows(rows => _ = rows.remove(position))}
          />
        }
        if @sketch.rows.size < max_lines {
          <div>
            <button type="button" on.click={add_row()}>
              <Icon name={icons.plus}/>"Add a line"
            </button>
          </div>
        } else {
          <small class="muted">"A situation can have up to {max_lines} lines."</small>
        }
      </div>
      if @sketch.has_a_guest() {
        <fieldset id={id_of(:guest)} tabindex="-1">
          <legend>"Does the guest pay what they owe?"</legend>
          for guest_pays in [true, false] {
            <label>
              <input
                type="radio"
                name="guest-pays"
                checked={@sketch.guest_pays == guest_pays}
                on.change={enter(Sketch { ..@sketch, guest_pays })}
              />
              if guest_pays { "The guest pays" } else { "The guest won't pay" }
            </label>
          }
          <Advice field={:guest} refusal={@refusal}/>
        </fieldset>
      }
      <footer>
        <button type="button" on.click={cancel()}>"Cancel"</button>
        <button class="primary">"Save and try it"</button>
      </footer>
    </form>
  </main>
}
