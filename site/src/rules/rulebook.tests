// Checks walks and hints against a plain model of the rules, as the player is told them. It works
// from the earlier trails themselves, and has its own idea of what it is to walk along one.
import ./calendar { last_night, story_for }
import ./evening { Trail, play }
import ./geometry { Leg, Point, legs_of }
import ./ground { Ground }
import ./hints { reasoning }
import ./night { Night }
import ./people { Person }

// How far along the step a point is, and how far to one side of it.
fn bearings(step: Leg, point: Point) -> (F64, F64) {
  (dx, dy) = (F64(step.to.x - step.from.x), F64(step.to.y - step.from.y))
  (x, y) = (F64(point.x - step.from.x), F64(point.y - step.from.y))
  length = (dx * dx + dy * dy).sqrt()
  ((x * dx + y * dy) / length, (y * dx - x * dy) / length)
}

// Where the step enters these prints and leaves them, if it's in them for over a fifth of a pace.
fn span_in(step: Leg, prints: Leg) -> (F64, F64)? {
  ((a, a_aside), (b, b_aside)) = (bearings(step, prints.from), bearings(step, prints.to))
  (start, stop) = (max(min(a, b), 0.0), min(max(a, b), bearings(step, step.to).0))
  is_along = stop - start > 20.0
    and [start, stop].all(at => (a_aside + (b_aside - a_aside) * (at - a) / (b - a)).abs() <= 6.0)
  if is_along { (start, stop) } else { none }
}

fn shunned_by(walker: Person, earlier: [Trail]) -> List<Leg> {
  earlier
    .filter(trail => walker == :pip or (walker == :otto and trail.crossing.walker == :felix))
    .flat_map(trail => legs_of(trail.points))
}

fn treads_in(way: [Point], prints: [Leg]) -> Bool {
  legs_of(way).any(step => prints.any(leg => span_in(step, leg) is not none))
}

type Across = Int where 0 <= it <= 4400
type Eighth = Int where 0 <= it <= 8

test "a step in line with shunned prints is barred just when they overlap" (
  ends: [Across; 2],
  marks: [Eighth; 4],
) {
  line = Leg(Point(ends[0], 0), Point(ends[1], 2800))
  [a, b, c, d] = marks
  if a == b or c == d { return }
  underfoot = Ground { shunned: [Leg(line.point_at(a, 8), line.point_at(b, 8))] }
  expect underfoot.bars(Leg(line.point_at(c, 8), line.point_at(d, 8)))
    == (max(min(a, b), min(c, d)) < min(max(a, b), max(c, d)))
}

test "a hint says that its dashed way treads in shunned prints just when it does" {
  puzzle = Night(story_for(each(1..=last_night)))
  trails = play(puzzle.story.square, puzzle.story.answer)
  for i, trail in trails {
    shunned = shunned_by(trail.crossing.walker, trails[..i])
    for clue in puzzle.clues.filter(it => it.crossing == trail.crossing) {
      words = reasoning(puzzle, clue)
      treads = treads_in(clue.shortcut, shunned)
      expect not (treads and words.contains("the bend wins"))
      if clue.cause is :shunned(_) { expect words.contains("treads in those prints") == treads }
    }
  }
}
