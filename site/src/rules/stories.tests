import ./neighbors { sample_neighbors }

pub fn cast(story: Story, driver: Seat, mover: Seat?) -> Situation {
  Situation { ..casts(story, sample_neighbors())[0], driver, mover }
}

test "a story is cast with every neighbor in every part" {
  for story in Story.all {
    parts = casts(story, sample_neighbors()).map(it => (it.driver, it.mover))
    expect Set.of(parts).size == if story.needs_mover() { 12 } else { 4 }
  }
}

test "a story is told with the neighbors' names, whatever those are" {
  var people = sample_neighbors()
  people.change(0, details => details.name = "MOVER")
  people.change(1, details => details.name = "DRIVER")
  situation = cast(:dent_after_move, 0, 1)
  expect situation.tell(people).starts_with("DRIVER moved away last month")
  expect situation.tell(people).contains("Now MOVER's guest")
}

test "a move is mentioned in a story that doesn't usually have one" {
  situation = cast(:sale, 0, 2)
  expect situation.tell(sample_neighbors())
    .ends_with("Cleo moved away last month, and hasn't been bought out.")
}

test "the car's later worth follows what was paid for it" {
  expect casts(:buyout, sample_neighbors())[0].lines[0].figure == 14_000
  expect casts(:sale, sample_neighbors())[0].lines[0].figure == 8000
  expect casts(:sale, Neighbors.four())[0].lines[0].figure == 7200
}
