// Turning inside an outline counts as another near miss. So where outlines overlap each other, a
// wall or some prints, their corners are poor places to turn, and a walker threads between them.
import ./efforts { fresh_pace, upset_effort }
import ./geometry { Leg, Obstacle, Point, distance, legs_of, octagon, pace }
import ./ground { Ground, Places }
import ./lists { distinct }
import ./outlines { outline_reach, outline_round }
import ./town { is_in_square, square_height, square_width }

// A side of an outline is about two and a half paces long.
const parts_of_a_side = 6

// A turn at a finer place has to save more than this, or walkers would chase mere rounding.
const least_saving = fresh_pace / 20

const walls = legs_of([
  Point(0, 0),
  Point(square_width, 0),
  Point(square_width, square_height),
  Point(0, square_height),
  Point(0, 0),
])

// These are all along the outlines, and just clear of a door or a solid corner that's in shunned
// prints.
pub fn finer_places(underfoot: Ground, doors: Leg) -> List<Point> {
  claim every place in result { not underfoot.is_shunned(place) }

  if underfoot.shunned.is_empty() { return [] }
  lines = edges_of_gaps(underfoot, doors)
  on_outlines = underfoot.outline_middles.flat_map(middle => {
    nearby = lines.filter(line => line.is_within(outline_reach, middle))
    outline_round(middle).sides().flat_map(side => places_on(side, nearby))
  })

  solid_corners = underfoot.obstacles.flat_map(obstacle => obstacle.corners)
  places = on_outlines
    + clear_of_prints(underfoot, [doors.from, doors.to], pace)
    + clear_of_prints(underfoot, solid_corners, pace / 8)
  distinct(places.filter(place => is_in_square(place) and underfoot.allows_turn_at(place)))
}

fn clear_of_prints(underfoot: Ground, points: [Point], aside: Int) -> List<Point> {
  points.filter(it => underfoot.is_shunned(it)).flat_map(it => octagon(it, aside).corners)
}

// It can matter a lot which side of one of these lines someone turns on.
fn edges_of_gaps(underfoot: Ground, doors: Leg) -> List<Leg> {
  outlines = underfoot.outline_middles.map(outline_round)
  prolonged_sides = outlines
    .flat_map(outline => outline.sides())
    .map(side => Leg(side.point_at(-1, 1), side.point_at(2, 1)))
  sightlines = (outlines + underfoot.obstacles).flat_map(
    shape => sightlines_past(shape, doors.from) + sightlines_past(shape, doors.to)
  )
  walls + underfoot.trodden + prolonged_sides + sightlines
}

// A step from the door that just misses the shape carries on along one of these.
fn sightlines_past(shape: Obstacle, door: Point) -> List<Leg> {
  shape.corners
    .map(corner => Leg(door, corner))
    .filter(step => step.length() > 0 and not shape.is_on_both_sides_of(step))
    .map(step => Leg(step.to, step.point_at(2 + 10 * pace / step.length(), 1)))
}

// A gap can be much narrower than the even spacing, so there are also places just before and just
// after any line that crosses the side.
fn places_on(side: Leg, lines: [Leg]) -> List<Point> {
  // A side is level, upright or diagonal, so each of these units ends exactly on it.
  units = max((side.to.x - side.from.x).abs(), (side.to.y - side.from.y).abs())
  evenly = List.filled_by(parts_of_a_side - 1, i => units * (i + 1) / parts_of_a_side)
  by_lines = lines.filter(line => side.crosses(line)).flat_map(line => {
    (before, after) = (line.side_of(side.from).abs(), line.side_of(side.to).abs())
    [(units * before - 1) / (before + after), units * before / (before + after) + 1]
  })

  (evenly + by_lines).map(part => side.point_at(part, units))
}

// A place that the search hasn't come to yet.
data Stop {
  at: Point,
  // The near misses of any step to or from here take at least this much effort.
  near_miss_effort: Int,
  // This is charged for turning here, but only while searching.
  toll: Int,
  // The rest of the way takes at least this much.
  left: Int,
  // A way to here is of use only if it takes less than this. Each one that's found lowers it.
  ceiling: Int,
  // The easiest way to here that has been found, or nothing.
  way: List<Point> = [],
}

// The place that the search has come to, the easiest way there, and the effort of that way.
data Arrival { at: Point, near_miss_effort: Int, way: List<Point>, spent: Int }

fn effort_of_near_misses(underfoot: Ground, from: Point, to: Point) -> Int {
  upset_effort * underfoot.least_near_misses(from, to)
}

// The easiest way by these places, if one takes less than `limit`. There are too many to price
// every step between them, so this is an A* search.
pub fn way_under(underfoot: Ground, limit: Int, ends: Leg, places: Places) -> List<Point>? {
  // No step takes less than its length, or twice that for someone who shuns all that's trodden.
  rate = if underfoot.trodden.all(leg => leg.without(underfoot.shunned).is_empty()) { 2 } else { 1 }
  tolls = ([ends.to] + places.usual).map(at => (at, 0)) + places.finer.map(at => (at, least_saving))
  var open = tolls.filter_map(((at, toll)) => {
    if rate * (distance(ends.from, at) + distance(at, ends.to)) >= limit { return none }
    near_miss_effort = effort_of_near_misses(underfoot, at, at)
    rest = effort_of_near_misses(underfoot, at, ends.to) + rate * distance(at, ends.to)
    left = if at == ends.to { 0 } else { rest }
    Stop { at, near_miss_effort, toll, left, ceiling: limit - left }
  })

  var here = Arrival {
    at: ends.from,
    near_miss_effort: effort_of_near_misses(underfoot, ends.from, ends.from),
    way: [ends.from],
    spent: 0,
  }

  while here.at != ends.to {
    var likeliest: Int? = none, least = limit
    for i, edit next in open {
      // The quickest reasons to skip a step are tried first.
      step = Leg(here.at, next.at)
      to_spare = next.ceiling - here.spent - rate * step.length()
      if max(here.near_miss_effort, next.near_miss_effort) < to_spare
          and upset_effort * underfoot.upsets(step) < to_spare {
        spent = here.spent + underfoot.effort(step) + next.toll
        if spent < next.ceiling {
          next = Stop { ..next, ceiling: spent, way: here.way + [next.at] }
        }
      }

      if next.ceiling + next.left < least { (likeliest, least) = (i, next.ceiling + next.left) }
    }

    // Only a stop that a way has been found to can be the likeliest, and that way set its ceiling.
    Stop { at, near_miss_effort, way, ceiling, .. } = open.remove(try likeliest)
    here = Arrival { at, near_miss_effort, way, spent: ceiling }
  }

  here.way
}
