// Decides whether a person could work an evening out: whether its picture is clear enough to
// read, and whether its bends say everything that the picture does.
import ./clues { Clue }
import ./evening { Crossing, Evening, Van }
import ./geometry { Leg, Point, crossings, distance, pace, turn_at }
import ./tracks { Track }

const shortest_track = 5 * pace / 2
const narrowest_gap = 5 * pace / 4
const narrowest_fork = 16

pub fn is_legible(shown: [Track]) -> Bool {
  legs = shown.map(track => track.leg)
  meetings = crossings(legs)
  junctions = legs.flat_map(leg => [leg.from, leg.to]) + meetings
  shown.all(track => track.walkers <= 3 and not is_stub(track.leg, legs))
    and legs.all(a => legs.all(b => a == b or are_distinct(a, b)))
    and meetings.all(meeting => {
      junctions.count(point => distance(point, meeting) < 2 * pace) == 1
    })
}

// A short track is fine in the middle of a curve, but would be lost in a fork.
fn is_stub(leg: Leg, legs: [Leg]) -> Bool {
  is_in_curve = [leg.from, leg.to].all(end => legs.count(other => other.holds(end)) == 2)
  leg.length() < shortest_track and not is_in_curve
}

fn are_distinct(a: Leg, b: Leg) -> Bool {
  is_end_clear(a, b.from, b.to) and is_end_clear(a, b.to, b.from)
}

// A track's end has to be well away from another track, or fork from it at a plain angle.
fn is_end_clear(leg: Leg, end: Point, far_end: Point) -> Bool {
  if end == leg.from { return turn_at(leg.to, end, far_end) <= 180 - narrowest_fork }
  if end == leg.to {
    return turn_at(leg.from, end, far_end) <= 180 - narrowest_fork
  }

  not leg.is_within(narrowest_gap, end)
}

// The readings that are left to someone who reasons from the clues alone, and never replays
// anything. A trail that no clue mentions is missing from them.
pub fn deduced_readings(clues: [Clue], van: Van?) -> List<Evening> {
  var trails = List<Crossing>()
  for clue in clues {
    for crossing in [clue.crossing, clue.earlier() else clue.crossing] {
      if not trails.has(crossing) { trails.push(crossing) }
    }
  }

  found_van = if van is some(parked) and shows_van(clues, parked) { van } else { none }
  orders(trails, clues).map(crossings => Evening { crossings, van: found_van })
}

// With two of its corners marked by bends, the van fits in only one place.
fn shows_van(clues: [Clue], van: Van) -> Bool {
  clues.any(clue => clue.cause is :van)
    and van.obstacle().corners.count(corner => clues.any(clue => clue.way.has(corner))) >= 2
}

fn orders(waiting: [Crossing], clues: [Clue]) -> List<List<Crossing>> {
  if waiting.is_empty() { return [[]] }
  ready = waiting.filter(next => {
    not clues.any(clue => clue.crossing == next and waiting.any(other => clue.earlier() == other))
  })

  ready.flat_map(next => {
    orders(waiting.filter(other => other != next), clues).map(rest => [next] + rest)
  })
}

// Only a swerve can show which trail is Pip's, Otto's or Felix's.
pub fn shows_habit_of(clues: [Clue], crossing: Crossing) -> Bool {
  swerver = if crossing.walker == :felix { :otto } else { crossing.walker }
  crossing.walker.is_ordinary()
    or clues.any(clue => clue.cause is :shunned(_) and clue.crossing.walker == swerver)
}

// `readings` is everything that the solver found for the picture of `real`.
pub fn is_deducible(real: Evening, clues: [Clue], readings: [Evening]) -> Bool {
  deduced = deduced_readings(clues, real.van)
  real.crossings.all(crossing => shows_habit_of(clues, crossing))
    and deduced.size == readings.size
    and readings.all(reading => deduced.any(other => look_alike(reading, other)))
}

fn look_alike(a: Evening, b: Evening) -> Bool {
  if a.van != b.van or a.crossings.size != b.crossings.size { return false }
  for i, one in a.crossings {
    if not one.looks_like(b.crossings[i]) { return false }
  }

  true
}
