// An outline surrounds each place where shunned prints bend, meet or end. A step that enters one is
// a near miss.
import ./geometry { Leg, Obstacle, Point, crossings, octagon, pace }
import ./lists { distinct }

// An outline's sides are this far from its middle.
pub const outline_radius = 3 * pace

// Its corners are a little farther. This reaches past them, and past the turning places just beside
// them, so anything that touches an outline is within it.
pub const outline_reach = outline_radius * 5 / 4

// A walker's own doors have no outlines, since everyone has to use them. `ends` has the shunned
// trails' doors, which along a wall can be in the middle of a leg.
pub fn middles_of_outlines(shunned: [Leg], own_doors: [Point], ends: [Point] = []) -> List<Point> {
  all = shunned.flat_map(leg => [leg.from, leg.to]) + crossings(shunned) + ends
  distinct(all.filter(point => not own_doors.has(point)))
}

// It's an octagon and not a circle, so that the easiest way round it turns only at known places.
pub fn outline_round(middle: Point) -> Obstacle { octagon(middle, outline_radius) }

// An outline's corners are `outline_radius` from its middle one way, and this far the other.
const flank = outline_round(Point(0, 0)).corners[1].x

fn keeps_out(start: Int, stop: Int, reach: Int) -> Bool {
  min(start, stop) >= reach or max(start, stop) <= -reach
}

// This is `outline_round(middle).blocks(step)`, worked out directly, since the searches spend most
// of their time on it.
pub fn enters_outline(step: Leg, middle: Point) -> Bool {
  (x, y) = (step.from.x - middle.x, step.from.y - middle.y)
  (to_x, to_y) = (step.to.x - middle.x, step.to.y - middle.y)
  if keeps_out(x, to_x, outline_radius) or keeps_out(y, to_y, outline_radius) { return false }
  (across, down) = ((to_x - x).abs(), (to_y - y).abs())
  (x * to_y - y * to_x).abs() < outline_radius * max(across, down) + flank * min(across, down)
    and not keeps_out(x + y, to_x + to_y, outline_radius + flank)
    and not keeps_out(x - y, to_x - to_y, outline_radius + flank)
}

pub fn is_in_outline(place: Point, middle: Point) -> Bool {
  (across, down) = ((place.x - middle.x).abs(), (place.y - middle.y).abs())
  max(across, down) < outline_radius and across + down < outline_radius + flank
}
