// Finds the easiest way between two numbered places, given the effort of each direct step.

pub type Effort = Int where 0 <= it <= 1_000_000_000

// `steps[a][b]` is the effort of going straight from a to b.
pub spec fn is_square(steps: [List<Effort>]) -> Bool {
  every row in steps { row.size == steps.size }
}

pub spec fn is_way(way: [Int], places: Int, start: Int, goal: Int) -> Bool {
  way.size > 0
    and way[0] == start
    and way[way.size - 1] == goal
    and every place in way { 0 <= place < places }
}

pub spec fn total(steps: [List<Effort>], way: [Int]) -> Int {
  require is_square(steps) and every place in way { 0 <= place < steps.size }

  if way.size < 2 { return 0 }
  total(steps, way[..way.size - 1]) + steps[way[way.size - 2]][way[way.size - 1]]
}

pub fn easiest_way(steps: [List<Effort>], start: Size, goal: Size) -> List<Int> {
  proved require is_square(steps) and start < steps.size and goal < steps.size
  claim is_way(result, steps.size, start, goal)
  claim every other: List<Int> {
    if is_way(other, steps.size, start, goal) { total(steps, result) <= total(steps, other) }
  }

  (left, next) = signposts(steps, goal)
  var way: List<Int> = [start], here: Int = start
  while here != goal {
    invariant is_way(way, steps.size, start, here)
    invariant total(steps, way) + left[here] <= left[start]

    here = next[here]
    way.push(here)
  }

  prove every other: List<Int> {
    if is_way(other, steps.size, start, goal) { left[start] <= total(steps, other) }
  } by {
    if is_way(other, steps.size, start, goal) { no_way_beats(steps, left, other, start, goal) }
  }

  way
}

spec fn is_no_shortcut(steps: [List<Effort>], left: [Effort], via: Int) -> Bool {
  every a in 0..steps.size { left[a] <= steps[a][via] + left[via] }
}

spec fn has_no_shortcut(steps: [List<Effort>], left: [Effort]) -> Bool {
  every via in 0..steps.size { is_no_shortcut(steps, left, via) }
}

proof fn no_way_beats(steps: [List<Effort>], left: [Effort], way: [Int], start: Int, end: Int) {
  require is_square(steps) and left.size == steps.size and has_no_shortcut(steps, left)
  require is_way(way, steps.size, start, end)
  claim left[start] <= total(steps, way) + left[end]

  if way.size > 1 {
    no_way_beats(steps, left, way[..way.size - 1], start, way[way.size - 2])
  }
}

spec fn are_signposts(steps: [List<Effort>], goal: Size, left: [Effort], next: [Int]) -> Bool {
  left.size == steps.size and next.size == steps.size and left[goal] == 0 and every a, b in next {
    0 <= b < steps.size and (a == goal or left[a] >= steps[a][b] + left[b])
  }
}

// For each place, this gives the effort that's left from there, and the place to go to next. It's
// Dijkstra's search, outward from the goal. A place is open until it has been tried as a stop on
// the way from every other.
fn signposts(steps: [List<Effort>], goal: Size) -> (List<Effort>, List<Int>) {
  proved require is_square(steps) and goal < steps.size
  claim are_signposts(steps, goal, result.0, result.1) and has_no_shortcut(steps, result.0)

  places = steps.size
  var left: List<Effort> = List.filled_by(places, a => if a == goal { 0 } else { steps[a][goal] })
  var next: List<Int> = List.filled(places, goal)
  var is_open = List.filled(places, true)
  loop {
    // Following the signposts never takes more than they say is left.
    invariant are_signposts(steps, goal, left, next) and is_open.size == places
    invariant every b in 0..places { is_open[b] or is_no_shortcut(steps, left, b) }

    via = nearest_open(left, is_open) else return (left, next)
    for a in 0..places {
      if steps[a][via] + left[via] < left[a] {
        left[a] = steps[a][via] + left[via]
        next[a] = via
        is_open[a] = true
      }
    }

    is_open[via] = false
  }
}

fn nearest_open(left: [Effort], is_open: [Bool]) -> Size? {
  claim if result is some(place) { place < is_open.size } else { not is_open.has(true) }

  var nearest: Size? = none
  for place in 0..is_open.size {
    if not is_open[place] { continue }
    if nearest is some(best) and left[best] <= left[place] { continue }
    nearest = place
  }

  nearest
}
