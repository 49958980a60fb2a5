// The square as one walker finds it, and the easiest way across it.
import ./easiest { Effort, easiest_way, is_way, total }
import ./geometry { Leg, Obstacle, Point, crossings, legs_of, octagon, pace }

pub const square_width = 44 * pace
pub const square_height = 28 * pace

// Effort is counted so that a trodden pace is exactly half as hard as a fresh one.
pub const fresh_pace = 2 * pace
pub const hop = 20 * fresh_pace

// This is far more than any walk adds up to, so a barred step is never part of the easiest way
// while there's another.
pub const barred = 1_000_000_000

// Someone who shuns a trail likes to stay this far from its corners.
pub const berth = 3 * pace

// `shunned` has the prints that this walker won't tread in, and `corners` has the places where
// those turn, meet or end.
pub data Ground {
  obstacles: List<Obstacle> = [],
  trodden: List<Leg> = [],
  shunned: List<Leg> = [],
  corners: List<Point> = [],
}

// A walker's own doors aren't among the corners, since everyone has to use them. `ends` has the
// shunned trails' doors, which along a wall can be in the middle of a leg.
pub fn corners_of(shunned: [Leg], own_doors: [Point], ends: [Point] = []) -> List<Point> {
  all = shunned.flat_map(leg => [leg.from, leg.to]) + crossings(shunned) + ends
  distinct(all.filter(point => not own_doors.has(point)))
}

pub fn distinct<T: Ordered + Equal + Copy + Owned>(items: [T]) -> List<T> {
  var kept = List<T>()
  for item in items.sorted() {
    if kept.last() != item { kept.push(item) }
  }

  kept
}

pub fn Ground.bars(self, step: Leg) -> Bool {
  @obstacles.any(obstacle => obstacle.blocks(step))
    or @shunned.any(prints => step.runs_along(prints))
}

fn Ground.fresh_length(self, step: Leg) -> Int { step.without(@trodden).sum(part => part.length()) }

// It's an octagon and not a circle, so that the easiest way round it turns only at known places.
fn berth_of(corner: Point) -> Obstacle { octagon(corner, berth) }

// Brushing past a corner of the shunned prints is as bad as hopping over them.
pub fn Ground.hops(self, step: Leg) -> Int {
  @shunned.count(prints => prints.crosses(step)) + @corners.count(
    corner => step.is_within(berth * 5 / 4, corner) and berth_of(corner).blocks(step)
  )
}

// Each part of a step counts once, and the fresh parts count again.
pub fn Ground.effort(self, step: Leg) -> Effort {
  claim if @bars(step) { result == barred }
  claim if not @bars(step) {
    result == @hops(step) * hop + step.length() + @fresh_length(step)
  }

  if @bars(step) { return barred }
  step.length() + @fresh_length(step) + @hops(step) * hop
}

pub fn Ground.effort_of(self, way: [Point]) -> Int { legs_of(way).sum(step => @effort(step)) }

fn is_clear_of_walls(point: Point) -> Bool {
  0 < point.x < square_width and 0 < point.y < square_height
}

fn places_along(leg: Leg, spacing: Int) -> List<Point> {
  count = max(leg.length() / spacing, 1)
  List.filled_by(count + 1, i => leg.point_at(i, count))
}

// The places where turning could make a walk easier: at an obstacle's corner, at any pace of a
// trail, where trails cross, and just clear of shunned prints. Only those on a trail may be right
// against a wall. They're sorted, so that a tie can't be settled by the order in which earlier
// people came.
pub fn Ground.turning_places(self) -> List<Point> {
  on_trails = @trodden.flat_map(leg => @places_on(leg.undirected())) + crossings(@trodden)
  off_trails = @obstacles.flat_map(obstacle => obstacle.corners)
    + @corners.flat_map(corner => @places_round(corner))
  places = on_trails + off_trails.filter(is_clear_of_walls)
  distinct(places.filter(place => not @is_shunned(place)))
}

fn Ground.is_shunned(self, place: Point) -> Bool { @shunned.any(prints => prints.holds(place)) }

// A trail can be worth following up to the edge of shunned prints, so its places are closer there.
fn Ground.places_on(self, trail: Leg) -> List<Point> {
  near_prints = places_along(trail, pace / 4)
    .filter(place => @shunned.any(prints => prints.is_within(5 * pace / 4, place)))
    .filter(place => not @shunned.any(prints => prints.is_within(3 * pace / 8, place)))
  places_along(trail, pace) + near_prints
}

// If the place to turn happens to be in the shunned prints, the snow just next to it will do.
fn Ground.places_round(self, corner: Point) -> List<Point> {
  berth_of(corner).corners.flat_map(place => {
    if @is_shunned(place) { octagon(place, pace / 8).corners } else { [place] }
  })
}

// A walker whose own straight way is in shunned prints can turn a little to one side of its middle.
fn Ground.places_beside(self, straight: Leg) -> List<Point> {
  if not @shunned.any(prints => straight.runs_along(prints)) { return [] }
  aside = min(straight.length() / 16, 2 * pace)
  octagon(straight.point_at(1, 2), aside).corners.filter(place => {
    is_clear_of_walls(place)
      and not @is_shunned(place)
      and not straight.is_within(3 * aside / 4, place)
  })
}

fn Ground.steps_between(self, stops: [Point]) -> List<List<Effort>> {
  claim result.size == stops.size and easiest.is_square(result)
  claim every a, from in stops {
    every b, to in stops { result[a][b] == @effort(Leg(from, to)) }
  }

  stops.map(from => stops.map(to => @effort(Leg(from, to))))
}

// Which stops to turn at on the way from the first one to the second.
fn Ground.easiest_order(self, stops: [Point]) -> List<Int> {
  proved require stops.size >= 2
  claim is_way(result, stops.size, 0, 1)
  claim every other: List<Int> {
    if is_way(other, stops.size, 0, 1) {
      total(@steps_between(stops), result) <= total(@steps_between(stops), other)
    }
  }

  easiest_way(@steps_between(stops), 0, 1)
}

// The way is always planned from the same end, so that a trail doesn't show which way it was
// walked, even where two ways tie.
pub fn Ground.easiest(self, from: Point, to: Point) -> List<Point> {
  claim result.size >= 2 and result[0] == from and result[result.size - 1] == to

  is_backward = to < from
  var stops: List<Point> = if is_backward { [to, from] } else { [from, to] }
  stops.append(@turning_places() + @places_beside(Leg(from, to).undirected()))
  way = @easiest_order(stops).map(stop => stops[stop])
  if is_backward { way.reversed() } else { way }
}

// An effort, as the number of fresh paces that it feels like.
pub fn in_paces(effort: Int) -> Text { (F64(effort) / F64(fresh_pace)).to_fixed(1) }
