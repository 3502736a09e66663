import ./neighbors { sample_neighbors }

pub fn cast(story: Story, driver: Seat, mover: Seat?) -> Situation {
  Situation { ..casts(story, sample_neighbors())[0], driver, mover }
}

test "a story is cast with every neighbor in every part" {
  for story in form_stories {
    parts = casts(story, sample_neighbors()).map(it => (it.driver, it.mover))
    expect Set.of(parts).size == if story.needs_mover() { 12 } else { 16 }
  }
}

test "a story is told with the neighbors' names, whatever those are" {
  var people = sample_neighbors()
  people.change(0, details => details.name = "MOVER")
  people.change(1, details => details.name = "DRIVER")
  situation = cast(:dent_after_move, 0, 1)
  expect situation.tell(people).starts_with("DRIVER moved away last month")
  expect situation.tell(people).contains("Now MOVER's guest")
}

test "a move is mentioned in a story that doesn't usually have one" {
  situation = cast(:sale, 0, 2)
  expect situation.tell(sample_neighbors())
    .ends_with("Cleo moved away last month, and hasn't been bought out.")
}

test "a story is told once, with nothing added but a buyout's worth" {
  expect cast(:sale, 0, none).tell(sample_neighbors())
    == "Five years on, everyone agrees to sell the car."
  expect cast(:buyout, 0, 2).tell(sample_neighbors())
    == "Cleo has moved away for good, and wants to be bought out. Someone has to get a name off the title, too. The car is now worth $14,000.00."
}

test "a new driver leaves the mover as they were, unless the two trade parts" {
  (alone, with_mover) = (cast(:crash, 0, none), cast(:crash, 0, 2))
  recast = [alone.with_driver(1), with_mover.with_driver(1), with_mover.with_driver(2)]
  expect recast.map(it => (it.driver, it.mover)) == [(1, none), (1, some(2)), (2, some(0))]
}

test "the car's later worth follows what was paid for it" {
  expect casts(:buyout, sample_neighbors())[0].lines[0].figure == 14_000
  expect casts(:sale, sample_neighbors())[0].lines[0].figure == 8000
  expect casts(:sale, Neighbors.four())[0].lines[0].figure == 7200
}
