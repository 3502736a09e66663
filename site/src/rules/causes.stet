// What one line of a situation says about another. The page can't read a story's words, so it goes
// by the lines alone.
import ./items { Item }
import ./stories { Line }

// What the other lines of a situation show about one of them.
pub data Causes { follows_a_guests_dent: Bool, mistake: Item? }

pub fn causes_of(item: Item, lines: [Line]) -> Causes {
  Causes {
    follows_a_guests_dent: follows_a_guests_dent(item, lines),
    mistake: mistake_behind(item, lines),
  }
}

// Whether the item isn't a guest's cost in itself, but comes of a guest's crash here.
pub fn follows_a_guests_dent(item: Item, lines: [Line]) -> Bool {
  item is :premium_rise | :tow | :breakdown and lines.any(line => line.item == :guest_dent)
}

pub fn guest_was_driving(item: Item, lines: [Line]) -> Bool {
  item.is_a_guests_own_cost() or follows_a_guests_dent(item, lines)
}

// The line which shows that a driver's mistake caused this tow or repair, if one does.
pub fn mistake_behind(item: Item, lines: [Line]) -> Item? {
  if item is not :tow | :breakdown { return none }
  lines.first_where(line => line.item is :misfuel | :deductible | :guest_dent)?.item
}
