import ./efforts { in_paces }
import ./samples { east, road, shunning, west }

test "shunned prints are hopped even by someone who goes exactly over their bend" {
  ground = shunning([Point(2000, 0), Point(2400, 1000), Point(2000, 2800)])
  expect in_paces(ground.effort_of([west, east])) == "84.0"
}

// Of the road's 44 paces, those from 5 to 20 and from 40 to 44 are trodden.
test "a pace counts half once, however many have trodden it and in whatever order" {
  trails = [(500, 1500), (2000, 1000), (1200, 1400), (4000, 4400)].map(
    ((from, to)) => Leg(Point(from, 1500), Point(to, 1500))
  )
  across = Leg(Point(3000, 0), Point(3000, 2800))
  underfoot = Ground { trodden: each(trails, trails.reversed()) + [across] }
  expect in_paces(underfoot.effort(each(road, Leg(road.to, road.from)))) == "34.5"
}

test "a hop is marked where the prints are crossed, and a near miss beside its outline's middle" {
  ground = shunning([Point(1000, 0), Point(1600, 1200), Point(1600, 2800)])
  expect ground.marks(Leg(west, east)) == [
    Mark { upset: :hop, at: Point(1500, 1000) },
    Mark { upset: :near_miss, at: Point(1600, 1000) },
  ]
}

test "going exactly over a bend is marked as one hop, and only touching it as none" {
  (over, touched) = (Point(2000, 2800), Point(2800, 0))
  for (end, hops) in [(over, 1), (touched, 0)] {
    marks = shunning([Point(2000, 0), Point(2400, 1000), end]).marks(Leg(west, east))
    expect marks.size == hops + 1 and marks.count(mark => mark.upset == :hop) == hops
    expect marks.all(mark => mark.at == Point(2400, 1000))
  }
}
