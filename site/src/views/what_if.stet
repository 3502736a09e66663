// Controls that recast a situation, or change its bills.
import icons { Icon }
import ../draft
import ../rules/money { Amount }
import ../rules/stories { Line, Situation }

pub view WhatIf(situation: Situation, on.change: Situation, children: view()) {
  live people = draft.form.neighbors

  <div class="what-if">
    <h2><Icon name={icons.shuffle}/>"What if…"</h2>
    <div class="fields">
      if situation.story.mentions_driver() {
        <label>
          "Who had the car"
          <select value={situation.driver} on.change={on.change(situation.with_driver(value))}>
            <People/>
          </select>
        </label>
      }
      <label>
        "Who has moved away"
        <select value={situation.mover} on.change={on.change(situation.with_mover(value, @people))}>
          if not situation.story.needs_mover() { <option value="">"Nobody"</option> }
          <People/>
        </select>
      </label>
      for position, line in situation.lines if line.item.kind != :duty key position {
        <Figure line={line} on.change={on.change(situation.with_figure(position, value))}/>
      }
    </div>
    children()
  </div>
}

// The situation follows each key. The field has its own var, so that it can be blank on the way.
view Figure(line: Line, on.change: Amount) {
  var typed: Amount? = line.figure

  task follow_the_line {
    restart on line.figure

    @typed = line.figure
  }

  <label>
    if line.item == :buyout { "The car's worth ($)" } else { "{line.item.label} ($)" }
    <input
      inputmode="decimal"
      value={edit @typed}
      on.input={if @typed is some(amount) { on.change(amount) }}
      on.blur={@typed = line.figure}
    />
  </label>
}

view People() {
  for neighbor in draft.form.neighbors.all {
    <option value={neighbor.seat}>{neighbor.name()}</option>
  }
}
