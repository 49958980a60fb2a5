import ./efforts { fresh_pace, in_paces }
import ./outlines { middles_of_outlines }

const west = Point(0, 1000)
const east = Point(4400, 1000)
const road = Leg(Point(0, 1500), Point(4400, 1500))

test "over fresh snow, the easiest way is straight" {
  expect Ground {}.easiest(west, east) == [west, east]
  expect Ground {}.effort_of([west, east]) == 44 * fresh_pace
}

// With trodden snow half as hard, it's best to meet a trail at 60 degrees. From five paces away
// that's 2.9 paces along it.
test "a walker bends to join a trail that's near" {
  way = Ground { trodden: [road] }.easiest(west, east)
  expect way == [west, Point(300, 1500), Point(4100, 1500), east]
}

// The detour pays up to 44 / (2 √3) = 12.7 paces from the trail.
test "a trail is worth joining only if the detour is short enough" {
  ground = Ground { trodden: [road] }
  expect ground.easiest(Point(0, 240), Point(4400, 240)).size == 4
  expect ground.easiest(Point(0, 220), Point(4400, 220)).size == 2
}

test "a walker goes round the nearer side of an obstacle" {
  kiosk = geometry.rectangle(Point(2200, 1100), 300, 200)
  way = Ground { obstacles: [kiosk] }.easiest(west, east)
  expect way == [west, Point(1900, 900), Point(2500, 900), east]
}

fn shunning(prints: [Point]) -> Ground {
  legs = legs_of(prints)
  Ground { trodden: legs, shunned: legs, outline_middles: middles_of_outlines(legs, [west, east]) }
}

test "shunned prints are walked round when that's easier than hopping them twice" {
  ground = shunning([Point(1500, 0), Point(2200, 1400), Point(2900, 0)])
  way = ground.easiest(west, east)
  expect way.any(point => point.y > 1500)
  expect legs_of(way).all(step => ground.upsets(step) == 0)
}

test "shunned prints that go from wall to wall are hopped once" {
  ground = shunning([Point(2000, 0), Point(2400, 2800)])
  expect ground.easiest(west, east) == [west, east]
  expect ground.effort_of([west, east]) == 64 * fresh_pace
}

test "shunned prints are hopped even by someone who goes exactly over their bend" {
  ground = shunning([Point(2000, 0), Point(2400, 1000), Point(2000, 2800)])
  expect in_paces(ground.effort_of([west, east])) == "84.0"
}

test "someone whose own way has been trodden by shunned feet walks beside it" {
  ground = shunning([west, east])
  expect ground.effort_of(ground.easiest(west, east)) < 46 * fresh_pace
}

// Of the road's 44 paces, those from 5 to 20 and from 40 to 44 are trodden.
test "a pace counts half once, however many have trodden it and in whatever order" {
  trails = [(500, 1500), (2000, 1000), (1200, 1400), (4000, 4400)].map(
    ((from, to)) => Leg(Point(from, 1500), Point(to, 1500))
  )
  across = Leg(Point(3000, 0), Point(3000, 2800))
  underfoot = Ground { trodden: each(trails, trails.reversed()) + [across] }
  expect in_paces(underfoot.effort(each(road, Leg(road.to, road.from)))) == "34.5"
}

test "a hop is marked where the prints are crossed, and a near miss beside its outline's middle" {
  ground = shunning([Point(1000, 0), Point(1600, 1200), Point(1600, 2800)])
  expect ground.marks(Leg(west, east)) == [
    Mark { upset: :hop, at: Point(1500, 1000) },
    Mark { upset: :near_miss, at: Point(1600, 1000) },
  ]
}

test "going exactly over a bend is marked as one hop, and only touching it as none" {
  (over, touched) = (Point(2000, 2800), Point(2800, 0))
  for (end, hops) in [(over, 1), (touched, 0)] {
    marks = shunning([Point(2000, 0), Point(2400, 1000), end]).marks(Leg(west, east))
    expect marks.size == hops + 1 and marks.count(mark => mark.upset == :hop) == hops
    expect marks.all(mark => mark.at == Point(2400, 1000))
  }
}
