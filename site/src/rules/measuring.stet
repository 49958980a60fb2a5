// The tape measure.
import ./geometry { Leg, Point, crossings, distance, legs_of, pace }
import ./ground { Ground, distinct }
import ./pegs { Peg }
import ./solver { Evidence }

// The effort of each leg, counted just as a walker counts it.
pub fn efforts(pegs: [Peg]) -> List<Int> {
  var each_leg = List<Int>()
  for i, leg in legs_of(pegs.map(peg => peg.at)) {
    underfoot = Ground { trodden: if pegs[i + 1].is_trodden { [leg] } else { [] } }
    each_leg.push(underfoot.effort(leg))
  }

  each_leg
}

pub fn straight_effort(pegs: [Peg]) -> Int {
  if pegs.is_empty() { return 0 }
  Ground {}.effort(Leg(pegs[0].at, pegs[pegs.size - 1].at))
}

// The doors, and the places where tracks bend, fork or cross.
pub fn landmarks(evidence: Evidence) -> List<Point> {
  legs = evidence.tracks.map(track => track.leg)
  doors = evidence.square.doors.map(door => door.point())
  distinct(doors + legs.flat_map(leg => [leg.from, leg.to]) + crossings(legs))
}

// A peg that's put near a track goes in its middle.
pub fn snap(evidence: Evidence, point: Point) -> Point {
  on_tracks = evidence.tracks.map(track => track.leg.nearest_to(point))
  on_tracks.filter(it => distance(it, point) <= pace).min_by(it => distance(it, point)) else point
}
