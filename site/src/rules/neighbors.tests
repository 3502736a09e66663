// These figures make the three bases differ: money is 40/30/20/10, and miles are 10/20/30/40.
pub fn sample_neighbors() -> Neighbors {
  Neighbors {
    all: [
      Neighbor { seat: 0, details: Details { name: "Ana", paid_in: 8000, monthly_miles: 100 } },
      Neighbor { seat: 1, details: Details { name: "Ben", paid_in: 6000, monthly_miles: 200 } },
      Neighbor { seat: 2, details: Details { name: "Cleo", paid_in: 4000, monthly_miles: 300 } },
      Neighbor { seat: 3, details: Details { name: "Dev", paid_in: 2000, monthly_miles: 400 } },
    ],
  }
}

fn seats(neighbors: Neighbors) -> List<Int> { neighbors.all.map(neighbor => Int(neighbor.seat)) }

test "there are from two to six neighbors, and a newcomer takes the first free seat" {
  var neighbors = sample_neighbors()
  for seat in [Seat(1), 0, 3] { neighbors.remove(seat) }
  expect seats(neighbors) == [2, 3]
  for _ in 0..5 { neighbors.add() }
  expect seats(neighbors) == [2, 3, 0, 1, 4, 5]
  expect neighbors.name(0) == "Neighbor 1"
}

test "neighbors can't be told apart if a name is blank, or differs only in case and spaces" {
  expect sample_neighbors().can_be_told_apart()
  for name in ["", "  ", " ANA "] {
    var neighbors = sample_neighbors()
    neighbors.change(2, details => details.name = name)
    expect not neighbors.can_be_told_apart()
  }
}

test "a name that's pasted with an invisible mark is still the same name" {
  var neighbors = sample_neighbors()
  neighbors.change(2, details => details.name = "\u{200E}Ana")
  expect not neighbors.can_be_told_apart()
}

test "nothing that leaves no ink makes a name, or tells two names apart" {
  for code in 0..=0x10FFFF {
    char = Char.of(code) else continue
    if not char.is_space() and not unicode.is_default_ignorable(char) { continue }
    for name in ["{char}", "{char} Ana B", "Ana {char}B", "Ana B {char}", "Ana {char}C"] {
      var neighbors = sample_neighbors()
      neighbors.change(0, details => details.name = "Ana B")
      neighbors.change(2, details => details.name = name)
      expect (code, name, neighbors.can_be_told_apart()) == (code, name, name.ends_with("C"))
    }
  }
}

expect sample_neighbors().price() == 20_000
expect Neighbors.four().price() == 0
