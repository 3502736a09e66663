// The first step: who the neighbors are, and the figures that their shares may go by.
import icons { Icon }
import widgets/toasts
import ../draft
import ../rules/items { Seat }
import ../rules/money { dollars }
import ../rules/neighbors { Details, Neighbor, max_name_length }
import ./entries { FigureField, check_length, contribution_in, miles_in }
import ./frame { Frame }
import ./street { Street }

const max_car_length = 80

pub view NeighborsScreen() at "/neighbors" in Frame {
  live people = draft.form.neighbors

  <title>"Neighbors · Shared Car Agreement"</title>

  // Each entry in a field is one step to undo.
  <main class="flow" on.focusin={draft.end_step()} on.keydown.enter={draft.end_step()}>
    <hgroup>
      <h1>"Who's buying the car?"</h1>
      <p>"The money and the miles matter only if you choose to split something by them."</p>
    </hgroup>
    <Street neighbors={@people}></Street>
    <ul class="neighbors" tabindex="-1">
      for position, neighbor in @people.all {
        <NeighborCard neighbor={neighbor} number={position + 1}/>
      }
    </ul>
    <div class="row car-details">
      <label>
        "The car"
        <input
          placeholder="Year, make and model"
          value={draft.form.car}
          on.input={enter_car(value)}
        />
      </label>
      <p class="total">"Put in altogether " <strong>{dollars(@people.price())}</strong></p>
      <button
        class="end"
        disabled={not @people.can_add()}
        on.click={draft.change(form => form.add_neighbor())}
      >
        <Icon name={icons.user_plus}/>
        "Add a neighbor"
      </button>
      <a class="button primary" href="/questions">
        "Next: the questions" <Icon name={icons.arrow_right}/>
      </a>
    </div>
  </main>
}

view NeighborCard(neighbor: Neighbor, number: Int) {
  live people = draft.form.neighbors
  live name_label = "Name of neighbor {number}"
  live money_label = "Money put in by {neighbor.name()}"
  live miles_label = "Miles a month for {neighbor.name()}"

  fn enter_name(name: Str) {
    if not check_length(@name_label, name, max_name_length) { return }
    change(neighbor.seat, details => details.name = name)
  }

  fn enter_money(entry: Str) {
    paid_in = contribution_in(entry)
    change(neighbor.seat, details => details.paid_in = paid_in)
  }

  fn enter_miles(entry: Str) {
    change(neighbor.seat, details => details.monthly_miles = miles_in(entry))
  }

  <li class="card stack seat-{neighbor.seat}">
    <label>
      "Name"
      <input
        aria-label={@name_label}
        autocomplete="off"
        value={neighbor.details.name}
        on.input={enter_name(value)}
      />
    </label>
    if neighbor.has_name() and @people.has_namesake(neighbor) {
      <small class="danger" role="alert">"Someone else has this name. Add an initial."</small>
    }
    <label>
      "Money put in, in dollars"
      <FigureField
        label={@money_label}
        figure={:contribution}
        shown={if neighbor.details.paid_in is some(amount) { "{amount}" } else { "" }}
        on.change={enter_money(value)}
      />
    </label>
    <label>
      "Miles a month, roughly"
      <FigureField
        label={@miles_label}
        figure={:miles}
        shown={if neighbor.details.monthly_miles is some(miles) { "{miles}" } else { "" }}
        on.change={enter_miles(value)}
      />
    </label>
    if @people.can_remove() {
      <button
        class="ghost icon small remove"
        aria-label="Remove {neighbor.name()}"
        on.click={remove(neighbor)}
      >
        <Icon name={icons.x}/>
      </button>
    }
  </li>
}

fn enter_car(car: Str) {
  if not check_length("The car", car, max_car_length) { return }
  draft.add_to_step(form => form.car = car)
}

fn change(seat: Seat, make_change: pure fn(edit Details)) {
  draft.add_to_step(form => form.change_neighbor(seat, make_change))
}

fn remove(neighbor: Neighbor) {
  (seat, name) = (neighbor.seat, neighbor.name())
  was_named = draft.form.terms.all.any(term => term.named_seat() == seat)
  kept_before = draft.form.what_ifs.size
  draft.change(form => form.remove_neighbor(seat))
  if was_named {
    toasts.show("The terms that named {name} have been taken out too.")
  }

  if draft.form.what_ifs.size < kept_before {
    toasts.show("The kept situations that named {name} have been taken out too.")
  }
}
