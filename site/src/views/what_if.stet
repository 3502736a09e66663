// Controls that recast a situation, or change its bills.
import icons { Icon }
import ../draft
import ../rules/money { Amount, amount_advice }
import ../rules/stories { Situation }
import ./entries { dollars_in, withdraw_refusal }

pub view WhatIf(situation: Situation, on.change: Situation, children: view()) {
  live people = draft.form.neighbors

  <div class="what-if">
    <h2><Icon name={icons.shuffle}/>"What if…"</h2>
    <div class="fields">
      if situation.story.mentions_driver() {
        <label>
          "Who had the car"
          <select value={situation.driver} on.change={on.change(situation.with_driver(value))}>
            <People/>
          </select>
        </label>
      }
      <label>
        "Who has moved away"
        <select value={situation.mover} on.change={on.change(situation.with_mover(value, @people))}>
          if not situation.story.needs_mover() { <option value="">"Nobody"</option> }
          <People/>
        </select>
      </label>
      for position, line in situation.lines if line.item.kind != :duty key position {
        <Figure situation={situation} position={position} on.change={on.change(value)}/>
      }
    </div>
    children()
  </div>
}

// What's being typed in a field, and the situation as it was before the first key.
data Entry { text: Text, before: Situation }

// The situation follows each key. While the text isn't an amount, the situation is as it was.
view Figure(situation: Situation, position: Int, on.change: Situation) {
  var entry: Entry? = none

  live line = situation.lines[position]
  live label = "{if @line.item == :buyout { "The car's worth" } else { @line.item.label }} ($)"

  fn follow(text: Text) {
    before = copy (@entry?.before else situation)
    @entry = Entry { text, before }
    withdraw_refusal(@label)
    on.change(
      if amount_in(text) is some(bill) { before.with_figure(position, bill) } else { before }
    )
  }

  fn finish() {
    if @entry is some(entry) and amount_in(entry.text) is none {
      entries.refuse(@label, amount_advice)
    }

    @entry = none
  }

  <label>
    {@label}
    <input
      inputmode="decimal"
      value={@entry?.text else "{@line.figure}"}
      on.input={follow(value)}
      on.keydown.enter={finish()}
      on.blur={finish()}
    />
  </label>
}

fn amount_in(text: Str) -> Amount? { Amount.of(try dollars_in(text)) }

view People() {
  for neighbor in draft.form.neighbors.all {
    <option value={neighbor.seat}>{neighbor.name()}</option>
  }
}
