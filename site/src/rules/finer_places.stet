// Turning inside an outline counts as another near miss. So where outlines overlap each other, a
// wall or some prints, their corners are poor places to turn, and a walker needs finer ones.
import ./geometry { Leg, Obstacle, Point, legs_of, octagon, pace }
import ./ground { Ground }
import ./lists { distinct }
import ./outlines { outline_reach, outline_round }
import ./town { is_in_square, square_height, square_width }

// A side of an outline is about two and a half paces long.
const parts_of_a_side = 6

const walls = legs_of([
  Point(0, 0),
  Point(square_width, 0),
  Point(square_width, square_height),
  Point(0, square_height),
  Point(0, 0),
])

// These are all along the outlines, and just clear of a door or a solid corner that's in shunned
// prints.
pub fn finer_places(underfoot: Ground, doors: Leg) -> List<Point> {
  claim every place in result { not underfoot.is_shunned(place) }

  if underfoot.shunned.is_empty() { return [] }
  lines = edges_of_gaps(underfoot, doors)
  on_outlines = underfoot.outline_middles.flat_map(middle => {
    nearby = lines.filter(line => line.is_within(outline_reach, middle))
    outline_round(middle).sides().flat_map(side => places_on(side, nearby))
  })

  solid_corners = underfoot.obstacles.flat_map(obstacle => obstacle.corners)
  places = on_outlines
    + clear_of_prints(underfoot, [doors.from, doors.to], pace)
    + clear_of_prints(underfoot, solid_corners, pace / 8)
  distinct(places.filter(place => is_in_square(place) and underfoot.allows_turn_at(place)))
}

fn clear_of_prints(underfoot: Ground, points: [Point], aside: Int) -> List<Point> {
  points.filter(it => underfoot.is_shunned(it)).flat_map(it => octagon(it, aside).corners)
}

// It can matter a lot which side of one of these lines someone turns on.
fn edges_of_gaps(underfoot: Ground, doors: Leg) -> List<Leg> {
  outlines = underfoot.outline_middles.map(outline_round)
  prolonged_sides = outlines
    .flat_map(outline => outline.sides())
    .map(side => Leg(side.point_at(-1, 1), side.point_at(2, 1)))
  sightlines = (outlines + underfoot.obstacles).flat_map(
    shape => sightlines_past(shape, doors.from) + sightlines_past(shape, doors.to)
  )
  walls + underfoot.trodden + prolonged_sides + sightlines
}

// A step from the door that just misses the shape carries on along one of these.
fn sightlines_past(shape: Obstacle, door: Point) -> List<Leg> {
  shape.corners
    .map(corner => Leg(door, corner))
    .filter(step => step.length() > 0 and not shape.is_on_both_sides_of(step))
    .map(step => Leg(step.to, step.point_at(2 + 10 * pace / step.length(), 1)))
}

// A gap can be much narrower than the even spacing, so there are also places just before and just
// after any line that crosses the side.
fn places_on(side: Leg, lines: [Leg]) -> List<Point> {
  // A side is level, upright or diagonal, so each of these units ends exactly on it.
  units = max((side.to.x - side.from.x).abs(), (side.to.y - side.from.y).abs())
  evenly = List.filled_by(parts_of_a_side - 1, i => units * (i + 1) / parts_of_a_side)
  by_lines = lines.filter(line => side.crosses(line)).flat_map(line => {
    (before, after) = (line.side_of(side.from).abs(), line.side_of(side.to).abs())
    [(units * before - 1) / (before + after), units * before / (before + after) + 1]
  })

  (evenly + by_lines).map(part => side.point_at(part, units))
}
