import ./efforts { barred }
import ./evening { Evening, play }
import ./town { Door }

// Ada's line is five paces from Bruno's, and both are 44 paces long.
const lanes = Square {
  name: "Two lanes",
  doors: [
    Door(:metro, :west, 15), Door(:laundry, :east, 15), Door(:baths, :west, 10),
    Door(:tailor, :east, 10),
  ],
}

const ada = Crossing(:ada, :metro, :laundry)
const bruno = Crossing(:bruno, :baths, :tailor)

fn clues_after(crossings: List<Crossing>, van: Van? = none) -> List<Clue> {
  clues_of(lanes, van, play(lanes, Evening { crossings, van }))
}

expect clues_after([ada]).is_empty()
expect clues_after([ada, Crossing(:pip, :baths, :tailor)]).is_empty()

test "a bend onto a trail proves that the trail came first" {
  [found] = clues_after([ada, bruno]) else panic("there should be one clue")
  expect found.crossing == bruno and found.cause == :joined(ada)
  expect found.bend() == Point(300, 1500)
  expect found.shortcut == [Point(0, 1000), Point(4400, 1000)]

  // He walks 5.84 paces to her trail, 38 along it, and 5.84 away.
  expect found.without_cause == Efforts { walked: 2 * (584 + 3800 + 584), shortcut: 2 * 4400 }
  expect found.with_cause == Efforts { walked: 2 * 584 + 3800 + 2 * 584, shortcut: 2 * 4400 }
}

test "a bend in open snow gives away a corner of the van" {
  [found] =
    clues_after([bruno], van: Van { column: 4, row: 5 }) else panic("there should be one clue")
  expect found.cause == :van and found.bend().x == 350
  expect found.with_cause.shortcut >= barred
}
