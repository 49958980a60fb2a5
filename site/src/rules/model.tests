// A plain model of the rules, as the player is told them. It works from the earlier trails' points,
// and has its own geometry and its own figures. It takes types from the game, and must never call
// its functions or read its constants, or one slip would change both.
import ./evening { Crossing, Trail, Van }
import ./geometry { Leg, Point }
import ./town { Square }

// Lengths are in hundredths of a pace. A trodden pace costs 100, a fresh one 200, and a hop or a
// near miss as much as 20 fresh ones.
const penalty = 20 * 200

// A place where trails cross has to be rounded, so a corner is only known to within this.
pub const blur = 3

pub fn steps_of(way: [Point]) -> List<Leg> {
  var steps = List<Leg>()
  for i in 1..way.size { steps.push(Leg { from: way[i - 1], to: way[i] }) }

  steps
}

pub fn legs_in(trails: [Trail]) -> List<Leg> { trails.flat_map(trail => steps_of(trail.points)) }

pub fn gap(a: Point, b: Point) -> F64 {
  (x, y) = (F64(a.x - b.x), F64(a.y - b.y))
  (x * x + y * y).sqrt()
}

fn whole(length: F64) -> Int { length.round().to_int() else panic("a length is finite") }

// The effort of a step that's trodden all the way.
fn least(from: Point, to: Point) -> Int { whole(gap(from, to).ceil()) }

// How far along the step a point is, and how far to one side of it.
fn bearings(step: Leg, point: Point) -> (F64, F64) {
  (dx, dy) = (F64(step.to.x - step.from.x), F64(step.to.y - step.from.y))
  (x, y) = (F64(point.x - step.from.x), F64(point.y - step.from.y))
  length = gap(step.from, step.to)
  ((x * dx + y * dy) / length, (y * dx - x * dy) / length)
}

pub fn point_along(step: Leg, length: F64) -> Point {
  share = length / gap(step.from, step.to)
  Point {
    x: step.from.x + whole(F64(step.to.x - step.from.x) * share),
    y: step.from.y + whole(F64(step.to.y - step.from.y) * share),
  }
}

pub fn gap_to(leg: Leg, point: Point) -> F64 {
  (along, aside) = bearings(leg, point)
  if 0.0 < along < gap(leg.from, leg.to) { return aside.abs() }
  min(gap(leg.from, point), gap(leg.to, point))
}

// Where the step enters these prints and leaves them, if it's in them for over a fifth of a pace,
// or for all of its length.
fn span_in(step: Leg, prints: Leg, reach: F64 = 6.0) -> (F64, F64)? {
  ((a, a_aside), (b, b_aside)) = (bearings(step, prints.from), bearings(step, prints.to))
  length = gap(step.from, step.to)
  (start, stop) = (max(min(a, b), 0.0), min(max(a, b), length))
  is_along = (stop - start > 20.0 or stop - start >= length)
    and [start, stop].all(at => (a_aside + (b_aside - a_aside) * (at - a) / (b - a)).abs() <= reach)
  if is_along { (start, stop) } else { none }
}

// How much of the step is in at least one of these prints.
fn length_in(step: Leg, prints: [Leg]) -> F64 {
  spans = prints.filter_map(leg => span_in(step, leg))
  var length = 0.0, reached = 0.0
  for (start, stop) in spans.sorted_by(span => whole(span.0)) {
    length += max(stop - max(start, reached), 0.0)
    reached = max(reached, stop)
  }

  length
}

// Whether the whole of the step's first or last pace is within reach of the prints.
fn grazes(step: Leg, prints: Leg, reach: F64) -> Bool {
  gap(step.from, step.to) >= 100.0 and [step, Leg { from: step.to, to: step.from }].any(leg => {
    gap_to(prints, leg.from) <= reach and gap_to(prints, point_along(leg, 100.0)) <= reach
  })
}

// Where the step passes from one side of the prints to the other, if that's at an end of neither.
// The step is first moved sideways by `shift`.
fn passage(step: Leg, prints: Leg, shift: F64 = 0.0) -> Point? {
  (before, after) = (bearings(prints, step.from).1, bearings(prints, step.to).1)
  if before * after >= 0.0 { return none }
  (from, to) = (bearings(step, prints.from).1 - shift, bearings(step, prints.to).1 - shift)
  if from * to >= 0.0 { return none }
  point_along(step, gap(step.from, step.to) * before / (before - after))
}

// The snow that's less than `across` to the left or right of a center, less than `down` above or
// below it, and less than `both` when those two are added up.
data Patch { center: Point, across: Int, down: Int, both: Int }

// Each limit rules out some of the step. It enters the patch if any is left.
fn Patch.is_entered_by(self, step: Leg) -> Bool {
  var first = 0.0, last = 1.0
  for (x, y, limit) in [(1, 0, @across), (0, 1, @down), (1, 1, @both), (1, -1, @both)] {
    start = x * (step.from.x - @center.x) + y * (step.from.y - @center.y)
    end = x * (step.to.x - @center.x) + y * (step.to.y - @center.y)
    if min(start, end) >= limit or max(start, end) <= -limit { return false }
    if start == end { continue }

    (a, b) = (F64(-limit - start) / F64(end - start), F64(limit - start) / F64(end - start))
    first = max(first, min(a, b))
    last = min(last, max(a, b))
  }

  first < last
}

fn Patch.tips(self) -> List<Point> {
  [(@across, @both - @across), (@both - @down, @down)]
    .flat_map(((x, y)) => [(x, y), (-x, y), (x, -y), (-x, -y)])
    .map(((x, y)) => Point { x: @center.x + x, y: @center.y + y })
}

fn solids_on(square: Square, van: Van?) -> List<Patch> {
  var solids = square.fixtures.map(fixture => match fixture {
    :fountain(center) => Patch { center, across: 340, down: 340, both: 479 }
    :kiosk(center) => Patch { center, across: 280, down: 220, both: 500 }
  })

  if van is some(parked) {
    center = Point { x: parked.column * 200, y: parked.row * 200 }
    solids.push(Patch { center, across: 450, down: 250, both: 700 })
  }

  solids
}

// "About three paces" is three, measured across, down or on a diagonal.
fn surroundings(corner: Point, extra: Int = 0) -> Patch {
  Patch { center: corner, across: 300 + extra, down: 300 + extra, both: 423 + extra }
}

// Where these trails bend, meet or end.
fn corners_of(trails: [Trail]) -> List<Point> {
  var found = trails.flat_map(trail => trail.points)
  legs = legs_in(trails)
  for i, leg in legs {
    for other in legs[..i] {
      if span_in(leg, other) is none and passage(leg, other) is some(at) { found.push(at) }
    }
  }

  var places = List<Point>()
  for corner in found {
    if places.all(place => gap(place, corner) > F64(blur)) { places.push(corner) }
  }

  places
}

// The square as one walker finds it.
pub type Snow {
  solids: List<Patch>,
  pub readonly trodden: List<Leg>,
  pub readonly shunned: List<Leg>,
  pub readonly corners: List<Point>,
}

pub fn Snow.new(
  square: Square,
  van: Van?,
  earlier: [Trail],
  own: Trail,
  without: Crossing? = none,
) -> Snow {
  walker = own.crossing.walker
  avoided = earlier
    .filter(it => it.crossing != without)
    .filter(it => walker == :pip or (walker == :otto and it.crossing.walker == :felix))
  Snow {
    solids: solids_on(square, van),
    trodden: legs_without(earlier, without),
    shunned: legs_in(avoided),
    corners: corners_of(avoided).filter(it => it != own.points.first() and it != own.points.last()),
  }
}

// Without a trail, the snow that it broke is fresh again, since nobody could have followed it.
fn legs_without(trails: [Trail], left_out: Crossing?) -> List<Leg> {
  place = trails.find_where(it => it.crossing == left_out) else return legs_in(trails)
  gone = steps_of(trails[place].points)
  legs_in(trails[..place]) + legs_in(trails[place + 1..]).flat_map(leg => parts_outside(leg, gone))
}

// Along a wall, one leg can follow a trail and then go on past its end.
fn parts_outside(leg: Leg, prints: [Leg]) -> List<Leg> {
  spans = prints.filter_map(other => span_in(leg, other)).sorted_by(span => whole(span.0))
  if spans.is_empty() { return [leg] }

  length = gap(leg.from, leg.to)
  var parts = List<Leg>(), reached = 0.0
  for (start, stop) in spans + [(length, length)] {
    if start - reached > 20.0 {
      parts.push(Leg { from: point_along(leg, reached), to: point_along(leg, start) })
    }

    reached = max(reached, stop)
  }

  parts
}

// The same snow, but trodden wherever any of these trails goes.
pub fn Snow.trodden_by(self, trails: [Trail]) -> Snow { Snow { ..self, trodden: legs_in(trails) } }

// The same snow, for someone who has never heard that hops and near misses cost anything.
pub fn Snow.without_penalties(self) -> Snow { Snow { ..self, shunned: [], corners: [] } }

pub fn Snow.trodden_length(self, step: Leg) -> F64 { length_in(step, @trodden) }

pub fn Snow.is_blocked(self, step: Leg) -> Bool { @solids.any(it => it.is_entered_by(step)) }

// The tape may bend this step round something solid, by too little to see.
pub fn Snow.is_blocked_by_a_hair(self, step: Leg) -> Bool {
  @solids.any(it => it.is_entered_by(step) and it.tips().any(tip => gap_to(step, tip) <= 5.0))
}

// Nobody leaves the square, or stops to turn in prints that they shun.
pub fn Snow.has_room_at(self, place: Point) -> Bool {
  0 <= place.x <= 4400
    and 0 <= place.y <= 2800
    and @shunned.all(prints => gap_to(prints, place) > 12.0)
}

// Off a trail, nobody turns right against a wall.
pub fn Snow.is_walled_in_at(self, place: Point, reach: F64 = 2.0) -> Bool {
  ([0, 4400].has(place.x) or [0, 2800].has(place.y))
    and @trodden.all(trail => gap_to(trail, place) > reach)
}

pub fn Snow.is_in_shunned_prints(self, step: Leg) -> Bool {
  @shunned.any(prints => span_in(step, prints) is not none or grazes(step, prints, 2.0))
}

// Going exactly over a corner is no easier than going a hair to one side of it.
pub fn Snow.hops(self, step: Leg) -> Int {
  min(@hops_beside(step, -0.0001), @hops_beside(step, 0.0001))
}

// Trails that run together take just one hop.
fn Snow.hops_beside(self, step: Leg, shift: F64) -> Int {
  var hopped = List<Leg>()
  for prints in @shunned {
    if passage(step, prints, shift: shift) is none { continue }
    if hopped.all(other => span_in(prints, other) is none) { hopped.push(prints) }
  }

  hopped.size
}

pub fn Snow.near_misses(self, step: Leg, extra: Int = -blur) -> Int {
  @corners.count(corner => surroundings(corner, extra: extra).is_entered_by(step))
}

// This is none if the rules don't allow the step.
pub fn Snow.effort(self, step: Leg) -> Int? {
  if @is_blocked(step) or @is_in_shunned_prints(step) { return none }
  walking = 2 * least(step.from, step.to) - whole(@trodden_length(step))
  walking + (@hops(step) + @near_misses(step)) * penalty
}

pub fn Snow.effort_of(self, way: [Point]) -> Int? {
  var total = 0
  for step in steps_of(way) { total += try @effort(step) }

  total
}

// The rules don't settle two kinds of step to a hundredth of a pace. This one skirts a corner.
pub fn Snow.is_skirting(self, step: Leg) -> Bool {
  @near_misses(step) != @near_misses(step, extra: blur)
}

// And this one keeps within a hair of some prints, without being quite in line with them.
pub fn is_slanting(step: Leg, prints: [Leg]) -> Bool {
  prints.any(leg => {
    (span_in(step, leg, reach: 12.0) is not none or grazes(step, leg, 7.0))
      and not are_in_line(step, leg)
  })
}

pub fn are_in_line(a: Leg, b: Leg) -> Bool {
  (long, short) = if gap(a.from, a.to) > gap(b.from, b.to) { (a, b) } else { (b, a) }
  [short.from, short.to].all(end => bearings(long, end).1.abs() <= 2.0)
}

// Every whole pace of the open square, every quarter of a pace of each trail, and the tips of
// whatever is to be walked round. Off a trail, nobody turns right against a wall.
fn Snow.places(self) -> List<Point> {
  var all = (@solids + @corners.map(it => surroundings(it))).flat_map(patch => patch.tips())
  all.retain(tip => 0 < tip.x < 4400 and 0 < tip.y < 2800)
  for x in 1..44 {
    for y in 1..28 { all.push(Point { x: x * 100, y: y * 100 }) }
  }

  for leg in @trodden {
    length = gap(leg.from, leg.to)
    quarters = whole(length) / 25 + 1
    for i in 0..=quarters { all.push(point_along(leg, length * F64(i) / F64(quarters))) }
  }

  all.filter(place => @has_room_at(place))
}

// Whether any way between the ends of this one takes less effort than the limit. No way takes less
// than its length, which rules out most steps before they're priced.
pub fn Snow.has_way_under(self, limit: Int, way: [Point], suggested: [Point] = []) -> Bool {
  to = way[way.size - 1]
  var open: List<(Point, Int)> = [(way[0], 0), (to, limit)]
  for place in Set.of(@places() + suggested) { open.push((place, limit)) }
  loop {
    (here, spent) = open.min_by(((place, effort)) => effort + least(place, to)) else return false
    if spent + least(here, to) >= limit { return false }
    if here == to { return true }

    open.retain(((place, _)) => place != here)
    for edit next in open {
      at_best = spent + least(here, next.0)
      if at_best >= next.1 or at_best + least(next.0, to) >= limit { continue }

      // A rival way has to be clear of shunned prints however it's rounded.
      step = Leg { from: here, to: next.0 }
      if @shunned.any(prints => grazes(step, prints, 7.0)) { continue }
      effort = @effort(step) else continue
      next.1 = min(next.1, spent + effort)
    }
  }
}
