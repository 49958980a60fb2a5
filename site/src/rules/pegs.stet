// The tape's pegs, and which of them a walker would have to turn at.
import ./geometry { Leg, Point, distance, is_on, legs_of }
import ./ground { Ground }
import ./turning_places { Places }

// `is_trodden` is about the leg that leads to this peg. It's the player's supposition.
pub data Peg { at: Point, is_trodden: Bool = false }

pub fn pegs_at(points: [Point]) -> List<Peg> { points.map(at => Peg { at }) }

pub fn way_of(pegs: [Peg]) -> List<Point> { pegs.map(peg => peg.at) }

// The straight way between the same ends, with nothing supposed.
pub fn straight_between(pegs: [Peg]) -> List<Peg> {
  if pegs.size < 2 { [] } else { pegs_at([pegs[0].at, pegs[pegs.size - 1].at]) }
}

// A hint's two ways are listed as its trail was walked, which is for the player to find out.
pub fn without_direction(way: [Point]) -> List<Point> {
  claim result == way or result == way.reversed()

  if way.size >= 2 and way[way.size - 1] < way[0] { way.reversed() } else { way }
}

pub proof fn a_kept_way_hides_its_direction(way: [Point]) {
  require way.size >= 2 and way[0] != way[way.size - 1]
  claim without_direction(way) == without_direction(way.reversed())
}

// The turns go in order from the first peg to the last, and any peg between two is on their line.
spec fn skips_only_straight_pegs(turns: [Int], pegs: [Peg]) -> Bool {
  turns.is_empty() == pegs.is_empty()
    and (turns.is_empty() or (turns[0] == 0 and turns[turns.size - 1] == pegs.size - 1))
    and (every turn in turns { 0 <= turn < pegs.size })
    and every i in 1..turns.size {
      turns[i - 1] < turns[i] and every between in turns[i - 1] + 1..turns[i] {
        is_on(Leg(pegs[turns[i - 1]].at, pegs[turns[i]].at), pegs[between].at)
      }
    }
}

// The positions of the first peg, of each that isn't on a straight stretch, and of the last. A
// walker pays by the step, so the others would make a near miss count again, or lose a hop.
pub fn turns_among(pegs: [Peg], underfoot: Ground, places: Places) -> List<Int> {
  claim skips_only_straight_pegs(result, pegs)

  var turns = List.filled_by(pegs.size, i => Int(i))
  loop {
    invariant skips_only_straight_pegs(turns, pegs)

    spare = List
      .filled_by(max(turns.size - 2, 0), i => i + 1)
      .filter(i => is_straight(pegs[turns[i - 1]..turns[i + 1] + 1]))
      .min_by(i => {
        step = Leg(pegs[turns[i - 1]].at, pegs[turns[i + 1]].at)
        standing_of(pegs[turns[i]].at, step, underfoot, places)
      })

    _ = turns.remove(spare else return turns)
  }
}

// A peg just past a bend mustn't be taken for the bend. So the straightest goes first, and those at
// a walker's turning places go last, starting with the one that saves least over the straight step.
fn standing_of(middle: Point, step: Leg, underfoot: Ground, places: Places) -> (Bool, Int, Int) {
  if not places.has(middle) { return (false, 0, step.offset_of(middle)) }
  saving = underfoot.effort(step) - underfoot.effort_of([step.from, middle, step.to])
  (true, saving, step.offset_of(middle))
}

// Whether the pegs keep to one line without doubling back, and its legs are all supposed alike.
fn is_straight(stretch: [Peg]) -> Bool {
  step = Leg(stretch[0].at, stretch[stretch.size - 1].at)
  stretch.all(peg => step.holds(peg.at))
    and legs_of(way_of(stretch))
      .all(leg => distance(step.from, leg.from) <= distance(step.from, leg.to))
    and stretch[1..].all(peg => peg.is_trodden == stretch[1].is_trodden)
}
