const level = Leg(Point(0, 0), Point(1000, 0))

expect distance(Point(0, 0), Point(300, 400)) == 500
expect distance(Point(0, 0), Point(1, 1)) == 2
expect turn_at(Point(0, 0), Point(100, 0), Point(200, 0)) == 0
expect turn_at(Point(0, 0), Point(100, 0), Point(200, -100)) == 45
expect legs_of([]).is_empty()

test "a leg covers its own parts, and nothing past its ends" {
  expect level.covers(Leg(Point(700, 0), Point(200, 1)))
  expect not level.covers(Leg(Point(700, 0), Point(1100, 0)))
  expect not level.covers(Leg(Point(700, 0), Point(200, 30)))
}

test "a leg without others keeps just the parts that they don't run along" {
  (start, middle) = (Leg(Point(-300, 0), Point(200, 0)), Leg(Point(700, 0), Point(400, 0)))
  expect level.without([start, middle, Leg(Point(600, 0), Point(800, 0))])
    == [Leg(Point(200, 0), Point(400, 0)), Leg(Point(800, 0), Point(1000, 0))]
  expect middle.without([level]).is_empty()

  (next, across) = (Leg(Point(1000, 0), Point(1500, 0)), Leg(Point(0, -30), Point(1000, 30)))
  expect level.without([next, across]) == [level]
}

test "legs cross where they pass through each other, and not where one ends" {
  expect crossings([level, Leg(Point(200, -100), Point(600, 300))]) == [Point(300, 0)]
  expect crossings([level, Leg(Point(200, -100), Point(300, 1))]).is_empty()
  expect not level.crosses(Leg(Point(0, 0), Point(50, 50)))
}

test "an obstacle blocks a leg through it, but not one along its side" {
  kiosk = rectangle(Point(500, 100), 100, 100)
  expect not kiosk.blocks(level)
  expect kiosk.blocks(Leg(Point(0, 1), Point(1000, 1)))
  expect kiosk.blocks(Leg(Point(400, 0), Point(600, 200)))
  expect not kiosk.blocks(Leg(Point(300, 100), Point(500, -100)))
  expect not kiosk.blocks(Leg(Point(0, 100), Point(390, 100)))
}

type Coordinate = Int where 0 <= it <= 4400

test "a leg holds every point along it" (ends: [Coordinate; 4], part: u8) {
  leg = Leg(Point(ends[0], ends[1]), Point(ends[2], ends[3]))
  expect leg.holds(leg.point_at(part, 255))
}

test "a distance is the true one, rounded up" (ends: [Coordinate; 4]) {
  (x, y) = (ends[0] - ends[2], ends[1] - ends[3])
  length: Int = distance(Point(ends[0], ends[1]), Point(ends[2], ends[3]))
  expect x * x + y * y <= length * length
  expect length == 0 or (length - 1) * (length - 1) < x * x + y * y
}
