// Controls that recast a situation, or change its bills.
import icons { Icon }
import ../draft
import ../rules/stories { Situation }
import ./entries { FigureField, bill_in }

pub view WhatIf(situation: Situation, on.change: Situation, children: view()) {
  live people = draft.form.neighbors

  <div class="what-if">
    <h2><Icon name={icons.shuffle}/>"What if…"</h2>
    <div class="fields">
      if situation.story.mentions_driver() {
        <label>
          "Who had the car"
          <select value={situation.driver} on.change={on.change(situation.with_driver(value))}>
            <People/>
          </select>
        </label>
      }
      <label>
        "Who has moved away"
        <select value={situation.mover} on.change={on.change(situation.with_mover(value, @people))}>
          if not situation.story.needs_mover() { <option value="">"Nobody"</option> }
          <People/>
        </select>
      </label>
      for position, line in situation.lines if line.item.kind() != :duty key position {
        <Bill situation={situation} position={position} on.change={on.change(value)}/>
      }
    </div>
    children()
  </div>
}

view Bill(situation: Situation, position: Int, on.change: Situation) {
  live line = situation.lines[position]
  live label =
    "{if @line.item == :buyout { "The car's worth" } else { @line.item.capitalized_label() }} ($)"

  fn enter(entry: Str) {
    bill = bill_in(entry) else panic("the field passes on only what it accepts")
    on.change(situation.with_figure(position, bill))
  }

  <label>
    {@label}
    <FigureField label={@label} figure={:bill} shown="{@line.figure}" on.change={enter(value)}/>
  </label>
}

view People() {
  for neighbor in draft.form.neighbors.all {
    <option value={neighbor.seat}>{neighbor.name()}</option>
  }
}
