// The search by which Pip and Otto thread between outlines, at the finer places.
import ./efforts { fresh_pace, upset_effort }
import ./geometry { Leg, Point, distance }
import ./ground { Ground }
import ./turning_places { Places }

// A turn at a finer place has to save more than this, or walkers would chase mere rounding.
const least_saving = fresh_pace / 20

// A place that the search hasn't come to yet.
data Stop {
  at: Point,
  // The near misses of any step to or from here take at least this much effort.
  near_miss_effort: Int,
  // This is charged for turning here, but only while searching.
  toll: Int,
  // The rest of the way takes at least this much.
  left: Int,
  // A way to here is of use only if it takes less than this. Each one that's found lowers it.
  ceiling: Int,
  // The easiest way to here that has been found, or nothing.
  way: List<Point> = [],
}

// The place that the search has come to, the easiest way there, and the effort of that way.
data Arrival { at: Point, near_miss_effort: Int, way: List<Point>, spent: Int }

fn effort_of_near_misses(underfoot: Ground, from: Point, to: Point) -> Int {
  upset_effort * underfoot.least_near_misses(from, to)
}

// The easiest way by these places, if one takes less than `limit`. There are too many to price
// every step between them, so this is an A* search.
pub fn way_under(underfoot: Ground, limit: Int, ends: Leg, places: Places) -> List<Point>? {
  // No step takes less than its length, or twice that for someone who shuns all that's trodden.
  rate = if underfoot.trodden.all(leg => leg.without(underfoot.shunned).is_empty()) { 2 } else { 1 }
  tolls = ([ends.to] + places.usual).map(at => (at, 0)) + places.finer.map(at => (at, least_saving))
  var open = tolls.filter_map(((at, toll)) => {
    if rate * (distance(ends.from, at) + distance(at, ends.to)) >= limit { return none }
    near_miss_effort = effort_of_near_misses(underfoot, at, at)
    rest = effort_of_near_misses(underfoot, at, ends.to) + rate * distance(at, ends.to)
    left = if at == ends.to { 0 } else { rest }
    Stop { at, near_miss_effort, toll, left, ceiling: limit - left }
  })

  var here = Arrival {
    at: ends.from,
    near_miss_effort: effort_of_near_misses(underfoot, ends.from, ends.from),
    way: [ends.from],
    spent: 0,
  }

  while here.at != ends.to {
    var likeliest: Int? = none, least = limit
    for i, edit next in open {
      // The quickest reasons to skip a step are tried first.
      step = Leg(here.at, next.at)
      to_spare = next.ceiling - here.spent - rate * step.length()
      if max(here.near_miss_effort, next.near_miss_effort) < to_spare
          and upset_effort * underfoot.upsets(step) < to_spare {
        spent = here.spent + underfoot.effort(step) + next.toll
        if spent < next.ceiling {
          next = Stop { ..next, ceiling: spent, way: here.way + [next.at] }
        }
      }

      if next.ceiling + next.left < least { (likeliest, least) = (i, next.ceiling + next.left) }
    }

    // Only a stop that a way has been found to can be the likeliest, and that way set its ceiling.
    Stop { at, near_miss_effort, way, ceiling, .. } = open.remove(try likeliest)
    here = Arrival { at, near_miss_effort, way, spent: ceiling }
  }

  here.way
}
