// Who a cost or a duty falls on.
import icons { Icon }
import ../rules/items { seat_count }
import ../rules/money { Split, dollars }
import ../rules/neighbors { Neighbors }
import ../rules/reading { Assignment }
import ../rules/wording { Portion, describe, portions }

pub view Assigned(assignment: Assignment, neighbors: Neighbors) {
  match assignment {
    :shares(split) => <div class="shares">
      <Bar split={split} neighbors={neighbors}/>
      <ul>
        for i, portion in portions(split, neighbors) key i {
          <li class="seat-{color_of(portion)}">
            <span>"{portion.name} "</span><b>{dollars(portion.amount)}</b>
          </li>
        }
        <li class="sum"><span>"In all "</span><b>{dollars(split.shares.sum())}</b></li>
      </ul>
    </div>
    :job(seat) => <p class="doer seat-{seat}">
      <Icon name={icons.user_check}/>{describe(assignment, :duty, neighbors)}
    </p>
    :turns => <p class="doer">
      <Icon name={icons.repeat}/>{describe(assignment, :duty, neighbors)}
    </p>
  }
}

// The style sheet has a color for guests after the neighbors' own.
fn color_of(portion: Portion) -> Int {
  if portion.seat is some(seat) { seat } else { seat_count }
}

pub view Bar(split: Split, neighbors: Neighbors) {
  <div class="bar" aria-hidden="true">
    for i, portion in portions(split, neighbors) key i {
      <span class="seat-{color_of(portion)}" style.flex-grow={portion.amount.units}></span>
    }
  </div>
}
