// Where the tape can be pegged.
import ./evening { Trail }
import ./geometry { Obstacle, Point, crossings, distance, pace }
import ./ground { berth_of, distinct, square_height, square_width }
import ./solver { Evidence }

// The doors, and the places where tracks bend, fork or cross.
pub fn landmarks(evidence: Evidence) -> List<Point> {
  legs = evidence.tracks.map(track => track.leg)
  doors = evidence.square.doors.map(door => door.point())
  distinct(doors + legs.flat_map(leg => [leg.from, leg.to]) + crossings(legs))
}

fn is_in_square(point: Point) -> Bool {
  0 <= point.x <= square_width and 0 <= point.y <= square_height
}

// The corners of the solid things, of the outlines round `shunned` places, and of these trails.
pub fn corners_on(solids: [Obstacle], shunned: [Point], trails: [Trail]) -> List<Point> {
  claim every corner in result { is_in_square(corner) }

  all = solids.flat_map(solid => solid.corners)
    + shunned.flat_map(place => berth_of(place).corners)
    + trails.flat_map(trail => trail.points)
  all.filter(is_in_square)
}

fn corner_near(corners: [Point], point: Point) -> Point? {
  corners.filter(it => distance(it, point) <= pace / 2).min_by(it => distance(it, point))
}

// A peg that's put near a corner goes right on it, and one near a track goes in its middle.
pub fn snap(evidence: Evidence, corners: [Point], point: Point) -> Point {
  claim every corner in corners {
    if distance(corner, point) <= 50 {
      corners.has(result) and distance(result, point) <= distance(corner, point)
    }
  }

  if corner_near(corners, point) is some(corner) { return corner }
  on_tracks = evidence.tracks.map(track => track.leg.nearest_to(point))
  on_tracks.filter(it => distance(it, point) <= pace).min_by(it => distance(it, point)) else point
}

// A landmark's ring is big enough for a finger, so it can cover a corner that was meant instead.
pub fn snap_in_ring(landmark: Point, corners: [Point], point: Point) -> Point {
  corner = corner_near(corners, point) else return landmark
  if distance(corner, point) < distance(landmark, point) { corner } else { landmark }
}

// Half a pace for each step across and down, or as far as the wall.
pub fn nudged(point: Point, across: Int, down: Int) -> Point {
  claim is_in_square(result)
  claim if 0 <= point.x + 50 * across <= 4400 { result.x == point.x + 50 * across }
  claim if 0 <= point.y + 50 * down <= 2800 { result.y == point.y + 50 * down }

  Point(
    (point.x + across * (pace / 2)).clamp(0, square_width),
    (point.y + down * (pace / 2)).clamp(0, square_height),
  )
}
