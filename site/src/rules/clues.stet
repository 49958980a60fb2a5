// Works out what each bend proves, by taking its cause away and letting the walker choose again.
import ./efforts { barred, fresh_pace }
import ./evening { Crossing, Trail, Van, ground_for }
import ./geometry { Leg, Point, legs_of, turn_at }
import ./ground { Ground }
import ./outlines { outline_reach }
import ./people { shuns }
import ./town { Square }
import ./walking { way_taken }

// A clue has to be big enough for a person to see and to measure.
pub const least_turn = 15
const least_detour = fresh_pace / 2

// The crossing is the earlier one, whose trail was joined or shunned.
pub type Cause = joined(Crossing) | shunned(Crossing) | van

// The efforts of the way that was walked and of the shortcut, over the same snow.
pub data Efforts { walked: Int, shortcut: Int }

// `shortcut` is the way that the walker would have gone, but for the cause. The efforts
// can't be checked without knowing two more things about the two ways: whether they have a hop or a
// near miss even without the cause, and whether they use snow where others followed the cause.
pub type Clue {
  pub readonly crossing: Crossing,
  pub readonly way: List<Point>,
  pub readonly corner: Size,
  pub readonly cause: Cause,
  pub readonly shortcut: List<Point>,
  pub readonly without_cause: Efforts,
  pub readonly with_cause: Efforts,
  pub readonly has_upsets: Bool,
  pub readonly has_followers: Bool,
}
  // It's about a place where the trail visibly turns, and where the shortcut doesn't.
  claim 0 < @corner < @way.size - 1
  claim turn_at(@way[@corner - 1], @way[@corner], @way[@corner + 1]) >= 15
  claim not @shortcut.has(@way[@corner])
  // Both ways join the same two doors.
  claim @shortcut.first() == @way.first() and @shortcut.last() == @way.last()
  // The bend would have been a mistake without its cause, and wasn't one with it.
  claim @without_cause.shortcut < @without_cause.walked
  claim @with_cause.walked < @with_cause.shortcut

pub fn Clue.bend(self) -> Point { @way[@corner] }

pub fn Clue.earlier(self) -> Crossing? {
  match @cause {
    :joined(crossing) | :shunned(crossing) => crossing
    :van => none
  }
}

pub fn clues_of(square: Square, van: Van?, trails: [Trail]) -> List<Clue> {
  var clues = List<Clue>()
  for i, trail in trails { clues.append(clues_in(square, van, trails[..i], trail)) }

  clues
}

pub fn clues_in(square: Square, van: Van?, earlier: [Trail], trail: Trail) -> List<Clue> {
  real = ground_for(square, van, earlier, trail.crossing)
  var clues = List<Clue?>()
  if van is some(parked) {
    corners = corners_where(trail, (_, at, _) => parked.obstacle().corners.has(at))
    clues.push(clue(trail, corners, :van, real, ground_for(square, none, earlier, trail.crossing)))
  }

  for i, other in earlier {
    without = ground_for(square, van, earlier[..i] + earlier[i + 1..], trail.crossing)
    followed =
      earlier[i + 1..].flat_map(it => legs_of(it.points)).filter(leg => follows(other, leg))
    if shuns(trail.crossing.walker, other.crossing.walker) {
      corners = corners_where(trail, (_, at, _) => is_swerve(real, other, at))
      clues.push(clue(trail, corners, :shunned(other.crossing), real, without, followed: followed))
    } else {
      corners = corners_where(trail, (before, at, after) => {
        follows(other, Leg(before, at)) != follows(other, Leg(at, after))
      })

      clues.push(clue(trail, corners, :joined(other.crossing), real, without, followed: followed))
    }
  }

  clues.filter_map(found => found)
}

fn follows(other: Trail, leg: Leg) -> Bool { other.broken.any(broken => leg.runs_along(broken)) }

// A swerve is a turn in open snow, just clear of the other's prints.
fn is_swerve(real: Ground, other: Trail, at: Point) -> Bool {
  legs_of(other.points).any(leg => leg.is_within(outline_reach, at))
    and not real.trodden.any(leg => leg.holds(at))
    and not real.obstacles.any(obstacle => obstacle.corners.has(at))
}

fn corners_where(trail: Trail, matches: fn(Point, Point, Point) -> Bool) -> List<Size> {
  var corners = List<Size>()
  for i in 1..trail.points.size - 1 {
    if matches(trail.points[i - 1], trail.points[i], trail.points[i + 1]) { corners.push(i) }
  }

  corners
}

// Makes a clue of the first of these corners that the cause is really needed for. `followed` has
// the legs on which others followed the cause.
fn clue(
  trail: Trail,
  corners: [Size],
  cause: Cause,
  real: Ground,
  without: Ground,
  followed: [Leg] = [],
) -> Clue? {
  claim if result is some(made) {
    made.way == trail.points
      and made.shortcut == way_taken(without, made.way[0], made.way[made.way.size - 1])
      and made.without_cause.walked == without.whole_effort(made.way)
      and made.without_cause.shortcut == without.whole_effort(made.shortcut)
      and made.with_cause.walked == real.whole_effort(made.way)
      and made.with_cause.shortcut == real.whole_effort(made.shortcut)
  }

  if corners.is_empty() { return none }
  way = trail.points
  shortcut = way_taken(without, way[0], way[way.size - 1])
  without_cause = Efforts { walked: without.effort_of(way), shortcut: without.effort_of(shortcut) }
  with_cause = Efforts { walked: real.effort_of(way), shortcut: real.effort_of(shortcut) }
  if without_cause.walked >= barred { return none }
  if without_cause.walked - without_cause.shortcut < least_detour { return none }
  if with_cause.shortcut - with_cause.walked < least_detour { return none }

  steps = legs_of(way) + legs_of(shortcut)
  for corner in corners {
    if not (0 < corner < way.size - 1) or shortcut.has(way[corner]) { continue }
    if turn_at(way[corner - 1], way[corner], way[corner + 1]) < least_turn { continue }
    return Clue {
      crossing: trail.crossing,
      way,
      corner,
      cause,
      shortcut,
      without_cause,
      with_cause,
      has_upsets: steps.any(step => without.upsets(step) > 0),
      has_followers: steps.any(step => followed.any(leg => step.runs_along(leg))),
    }
  }

  none
}
