// Points, straight legs and obstacles. Everything is in whole hundredths of a pace, so that an
// evening plays out identically on every machine.

pub const pace = 100

// A point along a leg is rounded to whole units, so it may lie this far to one side of it.
const rounding = 2

pub type Length = Int where 0 <= it <= 1_000_000

pub data Point { x: Int, y: Int }
Point is Ordered

pub fn Point.new(x: Int, y: Int) -> Point { Point { x, y } }

pub data Leg { from: Point, to: Point }
Leg is Ordered

pub fn Leg.new(from: Point, to: Point) -> Leg { Leg { from, to } }

pub fn legs_of(points: [Point]) -> List<Leg> {
  claim result.size == max(points.size - 1, 0)
  claim every i, leg in result { leg.from == points[i] and leg.to == points[i + 1] }

  List.filled_by(max(points.size - 1, 0), i => Leg(points[i], points[i + 1]))
}

fn squared_distance(a: Point, b: Point) -> Int {
  (a.x - b.x) * (a.x - b.x) + (a.y - b.y) * (a.y - b.y)
}

// This rounds up, so that rounding never makes two legs shorter than the straight line.
pub fn distance(a: Point, b: Point) -> Length {
  claim never panics
  claim if a == b { result == 0 }

  if a == b { return 0 }
  (x, y) = (F64(a.x) - F64(b.x), F64(a.y) - F64(b.y))
  (x * x + y * y).sqrt().ceil().to_int_clamped(0, 1_000_000)
}

pub fn Leg.length(self) -> Length { distance(@from, @to) }

// The same leg, written the same way whichever way it was walked.
pub fn Leg.undirected(self) -> Leg {
  claim result.from <= result.to and (result == self or result == Leg(@to, @from))

  if @to < @from { Leg(@to, @from) } else { self }
}

// Whether moving the point by up to `slack` across and `slack` down could put it on this leg's
// line.
spec fn Leg.is_in_line_with(self, point: Point, slack: Int) -> Bool {
  (x, y) = (@to.x - @from.x, @to.y - @from.y)
  (x * (point.y - @from.y) - y * (point.x - @from.x)).abs() <= slack * (x.abs() + y.abs())
}

// The point that's `part` out of `whole` of the way along.
pub fn Leg.point_at(self, part: Int, whole: Int) -> Point {
  claim if whole > 0 { @is_in_line_with(result, 1) }

  proof rounding_stays_in_line(@to.x - @from.x, @to.y - @from.y, part, whole)
  Point(@from.x + (@to.x - @from.x) * part / whole, @from.y + (@to.y - @from.y) * part / whole)
}

// Positive to the right of the leg as it's seen on the screen, negative to its left.
pub fn Leg.side_of(self, point: Point) -> Int {
  (@to.x - @from.x) * (point.y - @from.y) - (@to.y - @from.y) * (point.x - @from.x)
}

// How far the point is from this leg's line, in hundredths of a unit, to tell slight bends apart.
pub fn Leg.offset_of(self, point: Point) -> Int { @side_of(point).abs() * 100 / max(@length(), 1) }

pub fn Leg.nearest_to(self, point: Point) -> Point {
  claim @is_in_line_with(result, 1)

  along = (@to.x - @from.x) * (point.x - @from.x) + (@to.y - @from.y) * (point.y - @from.y)
  whole = squared_distance(@from, @to)
  if along <= 0 { @from } else if along >= whole { @to } else { @point_at(along, whole) }
}

pub fn Leg.is_within(self, reach: Int, point: Point) -> Bool {
  claim if reach >= 0 and (point == @from or point == @to) { result }

  if point.x + reach < min(@from.x, @to.x) or point.x - reach > max(@from.x, @to.x) { return false }
  if point.y + reach < min(@from.y, @to.y) or point.y - reach > max(@from.y, @to.y) { return false }

  // The nearest point is rounded toward the leg's start, so that's always taken to be the same end.
  squared_distance(@undirected().nearest_to(point), point) <= reach * reach
}

pub fn Leg.holds(self, point: Point) -> Bool { @is_within(2 * rounding, point) }

pub spec fn is_on(leg: Leg, point: Point) -> Bool {
  leg.holds(point) returns _ and leg.holds(point)
}

pub proof fn a_leg_holds_the_same_either_way(leg: Leg, point: Point) {
  claim leg.holds(point) == Leg(leg.to, leg.from).holds(point)
}

pub fn Leg.covers(self, other: Leg) -> Bool { @holds(other.from) and @holds(other.to) }

// The part of this leg that runs along the other, no farther from it than `reach`. Legs that only
// meet or cross share nothing.
fn Leg.shared_with(self, other: Leg, reach: Int) -> Leg? {
  claim if result is some(part) {
    @is_within(reach, part.from)
      and @is_within(reach, part.to)
      and (part.from == other.from or part.from == other.to or other.is_within(reach, part.from))
      and (part.to == other.from or part.to == other.to or other.is_within(reach, part.to))
  }

  (x, y) = (@to.x - @from.x, @to.y - @from.y)
  (other_x, other_y) = (other.to.x - other.from.x, other.to.y - other.from.y)

  // Most pairs are nowhere near parallel, and that's quick to see.
  span = x.abs() + y.abs() + other_x.abs() + other_y.abs()
  if (x * other_y - y * other_x).abs() > 3 * reach * span { return none }

  alongside = if x * other_x + y * other_y < 0 { Leg(other.to, other.from) } else { other }
  from = if other.is_within(reach, @from) { @from } else { alongside.from }
  to = if other.is_within(reach, @to) { @to } else { alongside.to }
  if not @is_within(reach, from) or not @is_within(reach, to) { return none }
  part = Leg(from, to)
  if part == self or part.length() > 2 * reach { part } else { none }
}

// Whether this leg starts on the other, and veers off so slowly that it's still on it a pace later.
fn Leg.sets_off_along(self, other: Leg) -> Bool {
  other.holds(@from) and @length() >= pace and other.holds(@point_at(pace, @length()))
}

// Whether any part of this leg runs along the other. Two people who follow one trail can be
// rounded to opposite sides of it, so this reaches over twice as far as `holds`.
pub fn Leg.runs_along(self, other: Leg) -> Bool {
  @shared_with(other, 5 * rounding) is not none
    or @sets_off_along(other)
    or Leg(@to, @from).sets_off_along(other)
}

// Neither leg ends on the other, though they may cross.
pub spec fn are_apart(a: Leg, b: Leg) -> Bool {
  not (a.holds(b.from) or a.holds(b.to) or b.holds(a.from) or b.holds(a.to))
}

// The part of this leg that's in those prints.
pub fn Leg.part_in(self, prints: Leg) -> Leg? {
  claim if result is some(part) {
    @covers(part) and if prints.covers(part) returns is_in_prints { is_in_prints }
  }

  claim if prints.covers(self) returns true { result == self }
  claim if are_apart(self, prints) { result is none }

  proof held_point_is_near_the_line(prints, @from)
  proof held_point_is_near_the_line(prints, @to)
  @shared_with(prints, 2 * rounding)
}

// So the quick test for parallel legs never turns away one that's covered.
proof fn held_point_is_near_the_line(leg: Leg, point: Point) {
  claim if leg.holds(point) returns true { leg.is_in_line_with(point, 5) }

  spec x = leg.to.x - leg.from.x
  spec y = leg.to.y - leg.from.y
  prove if leg.holds(point) returns true { leg.is_in_line_with(point, 5) } by {
    spec near = leg.undirected().nearest_to(point)
    prove (near.x - point.x).abs() <= 4 and (near.y - point.y).abs() <= 4

    // The nearest point is in line, and the point is only a little way from that.
    prove (x * (near.y - leg.from.y) - y * (near.x - leg.from.x)).abs() <= x.abs() + y.abs()
    prove (x * (point.y - near.y)).abs() <= 4 * x.abs()
    prove (y * (point.x - near.x)).abs() <= 4 * y.abs()
  }
}

proof fn rounding_stays_in_line(x: Int, y: Int, part: Int, whole: Int) {
  claim if whole > 0 {
    (x * (y * part / whole) - y * (x * part / whole)).abs() <= x.abs() + y.abs()
  }

  if whole > 0 {
    (across, down) = (x * part / whole, y * part / whole)
    (lost_across, lost_down) = (x * part - across * whole, y * part - down * whole)

    // The point is off the line only by what the two divisions lost.
    prove (x * down - y * across) * whole == y * lost_across - x * lost_down
    prove (y * lost_across).abs() <= y.abs() * whole
    prove (x * lost_down).abs() <= x.abs() * whole
  }
}

// The parts of this leg that run along none of the others.
pub fn Leg.without(self, others: [Leg]) -> List<Leg> {
  for i, other in others {
    common = @part_in(other) else continue
    return [Leg(@from, common.from), Leg(common.to, @to)]
      .filter(part => part.from != part.to)
      .flat_map(part => part.without(others[i + 1..]))
  }

  [self]
}

fn Leg.separates(self, other: Leg) -> Bool {
  (a, b) = (@side_of(other.from), @side_of(other.to))
  (a < 0 and b > 0) or (a > 0 and b < 0)
}

// Legs that only touch don't cross.
pub fn Leg.crosses(self, other: Leg) -> Bool { @separates(other) and other.separates(self) }

// Whether this leg would go over the other if it were a hair to its own left, and to its right.
fn Leg.passes_over(self, other: Leg) -> (Bool, Bool) {
  if not other.separates(self) { return (false, false) }
  (a, b) = (@side_of(other.from), @side_of(other.to))
  ((a < 0) != (b < 0), (a > 0) != (b > 0))
}

// How many of the others this leg goes over. If it goes exactly over the ends of some, it's taken
// to pass a hair to whichever side has fewer.
pub fn Leg.times_over(self, others: [Leg]) -> Size {
  claim result
    == min(others.count(it => @passes_over(it).0), others.count(it => @passes_over(it).1))

  var on_left: Size = 0, on_right: Size = 0
  for other in others {
    (left, right) = @passes_over(other)
    if left { on_left += 1 }
    if right { on_right += 1 }
  }

  min(on_left, on_right)
}

pub fn Leg.places_over(self, others: [Leg]) -> List<Point> {
  claim result.size == @times_over(others)

  on_left = others.filter(other => @passes_over(other).0)
  on_right = others.filter(other => @passes_over(other).1)
  fewer = if on_left.size <= on_right.size { on_left } else { on_right }
  fewer.map(other => @meeting_with(other))
}

// The other's line has to go between this leg's ends.
fn Leg.meeting_with(self, other: Leg) -> Point {
  (before, after) = (other.side_of(@from).abs(), other.side_of(@to).abs())
  @point_at(before, before + after)
}

// Where the legs cross, unless one of them merely ends on the other.
fn Leg.crossing(self, other: Leg) -> Point? {
  if not @crosses(other) or @holds(other.from) or @holds(other.to) { return none }
  if other.holds(@from) or other.holds(@to) { return none }
  @meeting_with(other)
}

pub fn crossings(legs: [Leg]) -> List<Point> {
  legs.flat_map(a => legs.filter_map(b => if a < b { a.crossing(b) } else { none }))
}

// How sharply a walk turns at `at`, in degrees from 0 to 180.
pub fn turn_at(before: Point, at: Point, after: Point) -> Int {
  ahead = (at.x - before.x) * (after.x - at.x) + (at.y - before.y) * (after.y - at.y)
  aside = Leg(before, at).side_of(after).abs()
  F64(aside).atan2(F64(ahead)).to_degrees().round().to_int_clamped(0, 180)
}

// A convex shape that nobody can walk through. Its corners go clockwise on the screen.
pub data Obstacle { corners: List<Point> }

pub fn rectangle(center: Point, half_width: Int, half_height: Int) -> Obstacle {
  (w, h) = (half_width, half_height)
  around(center, [(-w, -h), (w, -h), (w, h), (-w, h)])
}

pub fn octagon(center: Point, radius: Int) -> Obstacle {
  (r, s) = (radius, radius * 41 / 100)
  around(center, [(-s, -r), (s, -r), (r, -s), (r, s), (s, r), (-s, r), (-r, s), (-r, -s)])
}

fn around(center: Point, offsets: [(Int, Int)]) -> Obstacle {
  Obstacle { corners: offsets.map(((x, y)) => Point(center.x + x, center.y + y)) }
}

// A leg may touch an obstacle or run along its side.
pub fn Obstacle.blocks(self, leg: Leg) -> Bool {
  for i, corner in @corners {
    side = Leg(corner, @corners[(i + 1) % @corners.size])
    if side.side_of(leg.from) <= 0 and side.side_of(leg.to) <= 0 { return false }
  }

  @is_on_both_sides_of(leg)
}

pub fn Obstacle.is_on_both_sides_of(self, leg: Leg) -> Bool {
  @corners.any(corner => leg.side_of(corner) < 0)
    and @corners.any(corner => leg.side_of(corner) > 0)
}

pub fn Obstacle.sides(self) -> List<Leg> { legs_of(@corners + @corners[..1]) }
