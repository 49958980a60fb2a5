// Where the tape can be pegged.
import ./geometry { Point, crossings, distance, pace }
import ./ground { distinct }
import ./solver { Evidence }

// The doors, and the places where tracks bend, fork or cross.
pub fn landmarks(evidence: Evidence) -> List<Point> {
  legs = evidence.tracks.map(track => track.leg)
  doors = evidence.square.doors.map(door => door.point())
  distinct(doors + legs.flat_map(leg => [leg.from, leg.to]) + crossings(legs))
}

// A peg that's put near a track goes in its middle.
pub fn snap(evidence: Evidence, point: Point) -> Point {
  on_tracks = evidence.tracks.map(track => track.leg.nearest_to(point))
  on_tracks.filter(it => distance(it, point) <= pace).min_by(it => distance(it, point)) else point
}
