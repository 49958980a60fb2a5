import ./efforts { fresh_pace }
import ./geometry { legs_of }
import ./samples { east, road, shunning, west }

test "over fresh snow, the easiest way is straight" {
  expect way_taken(Ground {}, west, east) == [west, east]
  expect Ground {}.effort_of([west, east]) == 44 * fresh_pace
}

// With trodden snow half as hard, it's best to meet a trail at 60 degrees. From five paces away
// that's 2.9 paces along it.
test "a walker bends to join a trail that's near" {
  way = way_taken(Ground { trodden: [road] }, west, east)
  expect way == [west, Point(300, 1500), Point(4100, 1500), east]
}

// The detour pays up to 44 / (2 √3) = 12.7 paces from the trail.
test "a trail is worth joining only if the detour is short enough" {
  ground = Ground { trodden: [road] }
  expect way_taken(ground, Point(0, 240), Point(4400, 240)).size == 4
  expect way_taken(ground, Point(0, 220), Point(4400, 220)).size == 2
}

test "a walker goes round the nearer side of an obstacle" {
  kiosk = geometry.rectangle(Point(2200, 1100), 300, 200)
  way = way_taken(Ground { obstacles: [kiosk] }, west, east)
  expect way == [west, Point(1900, 900), Point(2500, 900), east]
}

test "shunned prints are walked round when that's easier than hopping them twice" {
  ground = shunning([Point(1500, 0), Point(2200, 1400), Point(2900, 0)])
  way = way_taken(ground, west, east)
  expect way.any(point => point.y > 1500)
  expect legs_of(way).all(step => ground.upsets(step) == 0)
}

test "shunned prints that go from wall to wall are hopped once" {
  ground = shunning([Point(2000, 0), Point(2400, 2800)])
  expect way_taken(ground, west, east) == [west, east]
  expect ground.effort_of([west, east]) == 64 * fresh_pace
}

test "someone whose own way has been trodden by shunned feet walks beside it" {
  ground = shunning([west, east])
  expect ground.effort_of(way_taken(ground, west, east)) < 46 * fresh_pace
}
