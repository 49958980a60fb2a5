// The square as one walker finds it: where they may step and turn, and the effort of each step.
import ./easiest { Effort }
import ./efforts { barred, effort_for, upset_effort }
import ./geometry { Leg, Obstacle, Point, distance }
import ./outlines { enters_outline, is_in_outline }
import ./spans { Span, bare_length, uncovered }
import ./town { is_clear_of_walls }

// `shunned` has the prints that this walker won't tread in, and `outline_middles` has the places
// where those bend, meet or end. Only the tape's Nobody doesn't mind turning against a wall.
pub data Ground {
  obstacles: List<Obstacle> = [],
  trodden: List<Leg> = [],
  shunned: List<Leg> = [],
  outline_middles: List<Point> = [],
  minds_walls: Bool = true,
}

pub fn Ground.bars(self, step: Leg) -> Bool {
  @obstacles.any(obstacle => obstacle.blocks(step))
    or @shunned.any(prints => step.runs_along(prints))
}

pub fn Ground.is_shunned(self, place: Point) -> Bool { @shunned.any(prints => prints.holds(place)) }

// Stopping in shunned prints would get a walker over them without paying for a hop. And they turn
// right against a wall only where a trail runs.
pub fn Ground.allows_turn_at(self, place: Point) -> Bool {
  not @is_shunned(place)
    and (not @minds_walls or is_clear_of_walls(place) or @trodden.any(trail => trail.holds(place)))
}

spec fn is_clear_of(step: Leg, trodden: [Leg]) -> Bool {
  every prints in trodden { geometry.are_apart(step, prints) }
}

// Each end of the part is measured from the same end of the step.
fn span_of(part: Leg, step: Leg) -> Span {
  claim if part == step { result == Span { start: 0, stop: step.length() } }

  Span { start: distance(step.from, part.from), stop: step.length() - distance(part.to, step.to) }
}

fn Ground.trodden_spans(self, step: Leg) -> List<Span> {
  claim every span in result {
    any prints in @trodden {
      step.part_in(prints) is some(part) and span == span_of(part, step)
    }
  }

  claim every prints in @trodden {
    if step.part_in(prints) is some(part) { result.has(span_of(part, step)) }
  }

  claim if is_clear_of(step, @trodden) { result.is_empty() }
  claim every prints in @trodden {
    if prints.covers(step) returns true { result.has(Span { start: 0, stop: step.length() }) }
  }

  var found = List<Span>()
  for i, prints in @trodden {
    invariant every it in @trodden[..i] {
      if step.part_in(it) is some(part) { found.has(span_of(part, step)) }
    }

    invariant if is_clear_of(step, @trodden) { found.is_empty() }
    invariant every it in @trodden[..i] {
      if it.covers(step) returns true { found.has(Span { start: 0, stop: step.length() }) }
    }

    if step.part_in(prints) is some(part) { found.push(span_of(part, step)) }
  }

  found
}

// It counts each hundredth of a pace of the step that's in nobody's prints.
fn Ground.fresh_length(self, step: Leg) -> Int {
  claim result == bare_length(@trodden_spans(step), 0, step.length())
  claim 0 <= result <= step.length()
  claim if @trodden_spans(step).is_empty() { result == step.length() }
  claim if @trodden_spans(step).has(Span { start: 0, stop: step.length() }) { result == 0 }

  uncovered(@trodden_spans(step), 0, step.length())
}

// The same, for just the start of some steps that are laid end to end.
pub fn Ground.fresh_until(self, steps: [Leg], reach: Size) -> Int {
  claim 0 <= result <= reach

  step = steps.first() else return 0
  part = min(reach, step.length())
  uncovered(@trodden_spans(step), 0, part) + @fresh_until(steps[1..], reach - part)
}

// No way between these two places can avoid a near miss for an outline that either is inside.
pub fn Ground.least_near_misses(self, from: Point, to: Point) -> Int {
  @outline_middles.count(middle => is_in_outline(from, middle) or is_in_outline(to, middle))
}

// Counts the hops over shunned prints, and the near misses, which are steps that enter an outline.
pub fn Ground.upsets(self, step: Leg) -> Int {
  step.times_over(@shunned) + @outline_middles.count(middle => enters_outline(step, middle))
}

// A hop is at the place where the step goes over the prints, and a near miss is at the place where
// it comes nearest to the outline's middle.
pub type Upset = hop | near_miss
pub data Mark { upset: Upset, at: Point }

pub fn Ground.marks(self, step: Leg) -> List<Mark> {
  claim result.size == @upsets(step)

  missed = @outline_middles.filter(middle => enters_outline(step, middle))
  prove missed.size == @outline_middles.count(middle => enters_outline(step, middle))
  step.places_over(@shunned).map(at => Mark { upset: :hop, at })
    + missed.map(middle => Mark { upset: :near_miss, at: step.nearest_to(middle) })
}

pub fn Ground.effort(self, step: Leg) -> Effort {
  claim if @bars(step) { result == barred }
  claim if not @bars(step) {
    result == @upsets(step) * upset_effort + step.length() + @fresh_length(step)
  }

  // Trails never make a step harder, and at best they halve it. One that it only crosses does
  // nothing, and one that it follows all the way does halve it, whatever others there are.
  spec walking = result - @upsets(step) * upset_effort
  claim if not @bars(step) { step.length() <= walking <= 2 * step.length() }
  claim if not @bars(step) and is_clear_of(step, @trodden) { walking == 2 * step.length() }
  claim every prints in @trodden {
    if prints.covers(step) returns true { @bars(step) or walking == step.length() }
  }

  if @bars(step) { return barred }
  effort_for(step.length(), @fresh_length(step), @upsets(step))
}

pub spec fn Ground.whole_effort(self, way: [Point]) -> Int {
  if way.size < 2 { return 0 }
  @whole_effort(way[..way.size - 1]) + @effort(Leg(way[way.size - 2], way[way.size - 1]))
}

pub fn Ground.effort_of(self, way: [Point]) -> Int {
  claim result == @whole_effort(way)

  var sum = 0
  for i in 1..way.size { sum += @effort(Leg(way[i - 1], way[i])) }

  sum
}
