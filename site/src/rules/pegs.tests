import ./samples { points_at }

fn turns(way: [(Int, Int)], places: [Point] = []) -> List<Int> {
  turns_among(pegs_at(points_at(way)), Ground {}, Places { usual: places })
}

expect turns([]).is_empty()
expect turns([(0, 0)]) == [0]
expect turns([(0, 0), (0, 0)]) == [0, 1]

test "a peg that's off the line only by rounding isn't a turn" {
  expect turns([(0, 0), (300, 1), (700, -2), (700, -2), (1000, 0), (1000, 500)]) == [0, 4, 5]
  expect turns([(0, 0), (500, 5), (1000, 0)]) == [0, 1, 2]
}

test "doubling back along the same line is a turn" {
  expect turns([(0, 0), (700, 0), (300, 0), (1000, 0)]) == [0, 1, 2, 3]
  expect turns([(0, 0), (700, 0), (0, 0)]) == [0, 1, 2]
}

test "a peg just past a bend doesn't take the bend's place" {
  expect turns([(0, 0), (1000, 0), (1010, 3), (2000, 300)]) == [0, 1, 3]
}

test "a gentle curve isn't straightened a peg at a time" {
  curve = List.filled_by(9, i => (500 * i, (i - 4) * (i - 4)))
  expect turns(curve).size > 2
}

test "of two pegs that could each be the bend, one where a walker might turn is taken for it" {
  way = [(0, 0), (995, 1), (1000, 0), (2000, 100)]
  expect turns(way) == [0, 2, 3]
  expect turns(way, places: [Point(995, 1)]) == [0, 1, 3]
}

test "a stretch ends where the supposing does" {
  var pegs = pegs_at([Point(0, 0), Point(300, 0), Point(600, 0), Point(900, 0)])
  pegs[1].is_trodden = true
  expect turns_among(pegs, Ground {}, Places {}) == [0, 1, 3]
}
