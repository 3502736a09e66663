// A picture of the neighbors' street, with a house for each of them.
import ../rules/items { Seat }
import ../rules/neighbors { Neighbor, Neighbors }

// The car is parked at the driver's house, or mid-street if there's no driver. The children are
// drawn in a bubble above it.
pub view Street(neighbors: Neighbors, driver: Seat? = none, mover: Seat? = none, children: view()) {
  position = neighbors.all.find_where(neighbor => neighbor.seat == driver)
  percent = if position is some(at) { (at * 200 + 100) / (neighbors.all.size * 2) } else { 50 }

  <div class="street" aria-hidden="true">
    <div class="houses">
      for neighbor in neighbors.all {
        <House neighbor={neighbor} has_moved={neighbor.seat == mover}/>
      }
    </div>
    <div class="road">
      <div class="car" class.facing-left={percent > 50} style.left="{percent}%">
        <Car/>
        <div class="bubble">children()</div>
      </div>
    </div>
  </div>
}

view House(neighbor: Neighbor, has_moved: Bool) {
  <div class="house seat-{neighbor.seat}" class.moved={has_moved}>
    <span class="nameplate">{neighbor.name()}</span>
    <svg viewBox="0 0 140 100">
      <rect class="trunk" x="122" y="72" width="4" height="28"/>
      <circle class="tree" cx="124" cy={62 + neighbor.seat % 2 * 8} r="15"/>
      <rect class="roof" x="84" y="12" width="10" height="26"/>
      <rect class="wall" x="32" y="44" width="76" height="56"/>
      if neighbor.seat % 2 == 0 {
        <path class="roof" d="M23 48 70 6l47 42z"/>
        <circle class="window" cx="70" cy="31" r="6"/>
      } else {
        <path class="roof" d="M24 48 42 20h56l18 28z"/>
      }
      <rect class="roof" x="62" y="68" width="16" height="32" rx="2"/>
      <rect class="window" x="39" y="60" width="16" height="18" rx="2"/>
      <rect class="window" x="85" y="60" width="16" height="18" rx="2"/>
    </svg>
    if has_moved { <span class="sign">"Moved"</span> }
  </div>
}

view Car() {
  <svg viewBox="0 0 120 52">
    <path
      class="body"
      d="M5 38c-2-9 0-14 4-17L19 5c2-2 4-3 8-3h36c5 0 8 1 11 4l14 13 19 4c7 2 9 6 9 12 0 5-2 7-6 7H11c-4 0-5-1-6-4z"
    />
    <path class="glass" d="M17 20 25 8h20v12zM50 8h14c3 0 4 1 6 3l9 9H50z"/>
    <rect class="lamp" x="108" y="27" width="7" height="5" rx="2"/>
    for x in [29, 91] {
      <circle class="tire" cx={x} cy="41" r="10"/>
      <circle class="glass" cx={x} cy="41" r="4"/>
    }
  </svg>
}
