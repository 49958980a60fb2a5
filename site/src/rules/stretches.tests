import ./pegs { pegs_at }
import ./samples { points_at }

// The places where someone turns who follows these pegs.
fn turns_on(underfoot: Ground, way: [(Int, Int)]) -> List<(Int, Int)> {
  walked = stretches_of(pegs_at(points_at(way)), underfoot).flat_map(it => it.way[1..].list())
  walked[..walked.size - 1].map(point => (point.x, point.y))
}

test "the slightest bend is made if it clears something, whether or not it's pegged" {
  way: List<(Int, Int)> = each([(0, 1003), (500, 1000), (1000, 999)], [(0, 1003), (1000, 999)])
  expect turns_on(Ground {}, way).is_empty()
  corner = Ground { obstacles: [geometry.rectangle(Point(600, 1100), 100, 100)] }
  expect turns_on(corner, way) == [(500, 1000)]
}

test "against a wall, such a bend clears nothing, unless it's on a trail" {
  way = [(0, 3), (500, 0), (1000, -1)]
  corner = Ground { obstacles: [geometry.rectangle(Point(600, 100), 100, 100)] }
  expect turns_on(corner, way).is_empty()
  trail = Leg(Point(500, 0), Point(0, 900))
  expect turns_on(Ground { ..corner, trodden: [trail] }, way) == [(500, 0)]
}

test "stopping on shunned prints doesn't clear them" {
  prints = [Leg(Point(500, 500), Point(500, 1500))]
  way = [(0, 1000), (500, 1000), (1000, 1000)]
  expect turns_on(Ground { trodden: prints, shunned: prints }, way).is_empty()
}
