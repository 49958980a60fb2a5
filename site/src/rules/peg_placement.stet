// Where the tape can be pegged.
import ./evening { Trail }
import ./geometry { Leg, Obstacle, Point, crossings, distance, legs_of, pace }
import ./lists { distinct }
import ./outlines { outline_round }
import ./people { shuns }
import ./solver { Evidence }
import ./supposing { Setting }
import ./town { is_in_square, square_height, square_width }

// The doors, and the places where tracks bend, fork or cross.
pub fn landmarks(evidence: Evidence) -> List<Point> {
  legs = evidence.tracks.map(track => track.leg)
  doors = evidence.square.doors.map(door => door.point())
  distinct(doors + legs.flat_map(leg => [leg.from, leg.to]) + crossings(legs))
}

// The corners of the solid things, of the outlines round `middles`, and of these trails.
pub fn corners_on(solids: [Obstacle], middles: [Point], trails: [Trail]) -> List<Point> {
  claim every corner in result { is_in_square(corner) }

  all = solids.flat_map(solid => solid.corners)
    + middles.flat_map(middle => outline_round(middle).corners)
    + trails.flat_map(trail => trail.points)
  all.filter(is_in_square)
}

fn corner_near(corners: [Point], point: Point) -> Point? {
  corners.filter(it => distance(it, point) <= pace / 2).min_by(it => distance(it, point))
}

// The legs of the ticked trails that the person on the tape doesn't shun.
pub fn legs_to_follow(setting: Setting) -> List<Leg> {
  claim every leg in result {
    setting.walker is some(who) and any trail in setting.trails {
      not shuns(who, trail.crossing.walker) and legs_of(trail.points).has(leg)
    }
  }

  claim every trail in setting.trails {
    if setting.walker is some(who) and not shuns(who, trail.crossing.walker) {
      every leg in legs_of(trail.points) { result.has(leg) }
    }
  }

  walker = setting.walker else return []
  setting.trails
    .filter(trail => not shuns(walker, trail.crossing.walker))
    .flat_map(trail => legs_of(trail.points))
}

fn middle_near(legs: [Leg], reach: Int, point: Point) -> Point? {
  middles = legs.map(leg => leg.nearest_to(point))
  middles.filter(it => distance(it, point) <= reach).min_by(it => distance(it, point))
}

// A peg that's put near a corner goes right on it. One near a trail goes in its middle, and failing
// that, so does one near a track.
pub fn snap(evidence: Evidence, corners: [Point], trails: [Leg], point: Point) -> Point {
  claim every corner in corners {
    if distance(corner, point) <= 50 {
      corners.has(result) and distance(result, point) <= distance(corner, point)
    }
  }

  // Away from the corners, a click on a trail never leaves the peg in the fresh snow beside it.
  spec is_by_a_corner = any corner in corners { distance(corner, point) <= 50 }
  claim every leg in trails {
    if not is_by_a_corner and distance(leg.nearest_to(point), point) <= 50 {
      (any nearest in trails { result == nearest.nearest_to(point) })
        and distance(result, point) <= distance(leg.nearest_to(point), point)
    }
  }

  if corner_near(corners, point) is some(corner) { return corner }
  if middle_near(trails, pace / 2, point) is some(middle) { return middle }
  middle_near(evidence.tracks.map(track => track.leg), pace, point) else point
}

// A landmark's ring is big enough for a finger, so it can cover a corner that was meant instead.
pub fn snap_in_ring(landmark: Point, corners: [Point], point: Point) -> Point {
  corner = corner_near(corners, point) else return landmark
  if distance(corner, point) < distance(landmark, point) { corner } else { landmark }
}

// Half a pace for each step across and down, or as far as the wall.
pub fn nudged(point: Point, across: Int, down: Int) -> Point {
  claim is_in_square(result)
  claim if 0 <= point.x + 50 * across <= 4400 { result.x == point.x + 50 * across }
  claim if 0 <= point.y + 50 * down <= 2800 { result.y == point.y + 50 * down }

  Point(
    (point.x + across * (pace / 2)).clamp(0, square_width),
    (point.y + down * (pace / 2)).clamp(0, square_height),
  )
}
