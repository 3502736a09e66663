// The first step: who the neighbors are, and the figures that their shares may go by.
import icons { Icon }
import widgets/toasts
import ../draft
import ../rules/items { Seat }
import ../rules/money { dollars }
import ../rules/neighbors { Details, Neighbor, max_name_length }
import ./frame { Frame }
import ./street { Street }

pub view NeighborsScreen() at "/neighbors" in Frame {
  live people = draft.form.neighbors

  <title>"Neighbors · Shared Car Agreement"</title>
  <main class="flow">
    <hgroup>
      <h1>"Who's buying the car?"</h1>
      <p>"The money and the miles matter only if you choose to split something by them."</p>
    </hgroup>
    <Street neighbors={@people}></Street>
    <ul class="neighbors" tabindex="-1">
      for position, neighbor in @people.all {
        <NeighborCard neighbor={neighbor} number={position + 1}/>
      }
    </ul>
    <div class="row car-details">
      <label>
        "The car"
        <input
          placeholder="Year, make and model"
          maxlength="80"
          value={draft.form.car}
          on.input={draft.change(form => form.car = copy value, field: "car")}
        />
      </label>
      <p class="total">"Put in altogether " <strong>{dollars(@people.price())}</strong></p>
      <button
        class="end"
        disabled={not @people.can_add()}
        on.click={draft.change(form => form.add_neighbor())}
      >
        <Icon name={icons.user_plus}/>
        "Add a neighbor"
      </button>
      <a class="button primary" href="/questions">
        "Next: the questions" <Icon name={icons.arrow_right}/>
      </a>
    </div>
  </main>
}

view NeighborCard(neighbor: Neighbor, number: Int) {
  live people = draft.form.neighbors

  <li class="card stack seat-{neighbor.seat}">
    <label>
      "Name"
      <input
        aria-label="Name of neighbor {number}"
        autocomplete="off"
        maxlength={max_name_length}
        value={neighbor.details.name}
        on.input={change(neighbor.seat, "name", details => details.name = copy value)}
      />
    </label>
    if neighbor.has_name() and @people.has_namesake(neighbor) {
      <small class="danger" role="alert">"Someone else has this name. Add an initial."</small>
    }
    <label>
      "Money put in, in dollars"
      <input
        aria-label="Money put in by {neighbor.name()}"
        inputmode="decimal"
        value={neighbor.details.paid_in}
        on.change={change(neighbor.seat, "money", details => details.paid_in = value)}
      />
    </label>
    <label>
      "Miles a month, roughly"
      <input
        aria-label="Miles a month for {neighbor.name()}"
        inputmode="numeric"
        value={neighbor.details.monthly_miles}
        on.change={change(neighbor.seat, "miles", details => details.monthly_miles = value)}
      />
    </label>
    if @people.can_remove() {
      <button
        class="ghost icon small remove"
        aria-label="Remove {neighbor.name()}"
        on.click={remove(neighbor)}
      >
        <Icon name={icons.x}/>
      </button>
    }
  </li>
}

fn change(seat: Seat, field: Str, make_change: pure fn(edit Details)) {
  draft.change(form => form.change_neighbor(seat, make_change), field: "{field} {seat}")
}

fn remove(neighbor: Neighbor) {
  (seat, name) = (neighbor.seat, neighbor.name())
  was_named = draft.form.terms.all.any(term => term.named_seat() == seat)
  draft.change(form => form.remove_neighbor(seat))
  if was_named {
    toasts.show("The terms that named {name} have been taken out too.")
  }
}
