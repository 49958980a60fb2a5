// Turning inside an outline counts as another near miss. So where outlines overlap each other, a
// wall or some prints, their corners are poor places to turn, and a walker threads between them.
import ./geometry { Leg, Obstacle, Point, distance, legs_of, octagon, pace }
import ./ground { Ground, Places, berth, berth_of, distinct, fresh_pace, hop, is_in_square }

// A side of an outline is about two and a half paces long.
const parts_of_a_side = 6

// A turn at a finer place has to save more than this, or walkers would chase mere rounding.
const least_saving = fresh_pace / 20

const walls = legs_of([
  Point(0, 0),
  Point(ground.square_width, 0),
  Point(ground.square_width, ground.square_height),
  Point(0, ground.square_height),
  Point(0, 0),
])

// These are all along the outlines, and just clear of a door or a solid corner that's in shunned
// prints.
pub fn finer_places(underfoot: Ground, doors: Leg) -> List<Point> {
  claim every place in result { not underfoot.is_shunned(place) }

  if underfoot.shunned.is_empty() { return [] }
  lines = edges_of_gaps(underfoot, doors)
  on_outlines = underfoot.corners.flat_map(corner => {
    nearby = lines.filter(line => line.is_within(berth * 5 / 4, corner))
    berth_of(corner).sides().flat_map(side => places_on(side, nearby))
  })

  solid_corners = underfoot.obstacles.flat_map(obstacle => obstacle.corners)
  places = on_outlines
    + clear_of_prints(underfoot, [doors.from, doors.to], pace)
    + clear_of_prints(underfoot, solid_corners, pace / 8)
  distinct(places.filter(place => is_in_square(place) and underfoot.allows_turn_at(place)))
}

fn clear_of_prints(underfoot: Ground, points: [Point], aside: Int) -> List<Point> {
  points.filter(it => underfoot.is_shunned(it)).flat_map(it => octagon(it, aside).corners)
}

// It can matter a lot which side of one of these lines someone turns on.
fn edges_of_gaps(underfoot: Ground, doors: Leg) -> List<Leg> {
  outlines = underfoot.corners.map(berth_of)
  prolonged_sides = outlines
    .flat_map(outline => outline.sides())
    .map(side => Leg(side.point_at(-1, 1), side.point_at(2, 1)))
  sightlines = (outlines + underfoot.obstacles).flat_map(
    shape => sightlines_past(shape, doors.from) + sightlines_past(shape, doors.to)
  )
  walls + underfoot.trodden + prolonged_sides + sightlines
}

// A step from the door that just misses the shape carries on along one of these.
fn sightlines_past(shape: Obstacle, door: Point) -> List<Leg> {
  shape.corners
    .map(corner => Leg(door, corner))
    .filter(step => step.length() > 0 and not shape.is_on_both_sides_of(step))
    .map(step => Leg(step.to, step.point_at(2 + 10 * pace / step.length(), 1)))
}

// A gap can be much narrower than the even spacing, so there are also places just before and just
// after any line that crosses the side.
fn places_on(side: Leg, lines: [Leg]) -> List<Point> {
  // A side is level, upright or diagonal, so each of these units ends exactly on it.
  units = max((side.to.x - side.from.x).abs(), (side.to.y - side.from.y).abs())
  evenly = List.filled_by(parts_of_a_side - 1, i => units * (i + 1) / parts_of_a_side)
  by_lines = lines.filter(line => side.crosses(line)).flat_map(line => {
    (before, after) = (line.side_of(side.from).abs(), line.side_of(side.to).abs())
    [(units * before - 1) / (before + after), units * before / (before + after) + 1]
  })

  (evenly + by_lines).map(part => side.point_at(part, units))
}

// Any step to or from here counts at least `misses`, and the rest of the way takes at least `left`.
// A way to here is of use only if it takes less than `spent`. `way` is the best so far, if any.
data Stop {
  at: Point,
  misses: Int,
  toll: Int = 0,
  left: Int = 0,
  spent: Int = 0,
  way: List<Point> = [],
}

// The easiest way by these places, if one takes less than `limit`. There are too many to price
// every step between them, so this is an A* search.
pub fn way_under(underfoot: Ground, limit: Int, ends: Leg, places: Places) -> List<Point>? {
  // No step takes less than its length, or twice that for someone who shuns all that's trodden.
  rate = if underfoot.trodden.all(leg => leg.without(underfoot.shunned).is_empty()) { 2 } else { 1 }
  tolls = ([ends.to] + places.usual).map(at => (at, 0)) + places.finer.map(at => (at, least_saving))
  var open = tolls.filter_map(((at, toll)) => {
    if rate * (distance(ends.from, at) + distance(at, ends.to)) >= limit { return none }
    misses = hop * underfoot.least_misses(at, at)
    rest = hop * underfoot.least_misses(at, ends.to) + rate * distance(at, ends.to)
    left = if at == ends.to { 0 } else { rest }
    Stop { at, misses, toll, left, spent: limit - left }
  })

  start = ends.from
  var here = Stop { at: start, misses: hop * underfoot.least_misses(start, start), way: [start] }
  while here.at != ends.to {
    var likeliest: Int? = none, least = limit
    for i, edit next in open {
      // The quickest reasons to skip a step are tried first.
      step = Leg(here.at, next.at)
      to_spare = next.spent - here.spent - rate * step.length()
      if max(here.misses, next.misses) < to_spare and hop * underfoot.hops(step) < to_spare {
        spent = here.spent + underfoot.effort(step) + next.toll
        if spent < next.spent { next = Stop { ..next, spent, way: here.way + [next.at] } }
      }

      if next.spent + next.left < least { (likeliest, least) = (i, next.spent + next.left) }
    }

    here = open.remove(try likeliest)
  }

  here.way
}
