// The square as one walker finds it, and the easiest way across it.
import ./easiest { Effort, easiest_way, is_way, total }
import ./efforts { barred, upset_effort }
import ./geometry { Leg, Obstacle, Point, crossings, distance, is_on, legs_of, octagon, pace }
import ./lists { distinct }
import ./outlines { enters_outline, is_in_outline, outline_round }
import ./spans { Span, bare_length, uncovered }
import ./threading { finer_places, way_under }
import ./town { is_clear_of_walls }

// `shunned` has the prints that this walker won't tread in, and `outline_middles` has the places
// where those bend, meet or end. Only the tape's Nobody doesn't mind turning against a wall.
pub data Ground {
  obstacles: List<Obstacle> = [],
  trodden: List<Leg> = [],
  shunned: List<Leg> = [],
  outline_middles: List<Point> = [],
  minds_walls: Bool = true,
}

pub fn Ground.bars(self, step: Leg) -> Bool {
  @obstacles.any(obstacle => obstacle.blocks(step))
    or @shunned.any(prints => step.runs_along(prints))
}

spec fn is_clear_of(step: Leg, trodden: [Leg]) -> Bool {
  every prints in trodden { geometry.are_apart(step, prints) }
}

// Each end of the part is measured from the same end of the step.
fn span_of(part: Leg, step: Leg) -> Span {
  claim if part == step { result == Span { start: 0, stop: step.length() } }

  Span { start: distance(step.from, part.from), stop: step.length() - distance(part.to, step.to) }
}

fn Ground.trodden_spans(self, step: Leg) -> List<Span> {
  claim every span in result {
    any prints in @trodden {
      step.part_in(prints) is some(part) and span == span_of(part, step)
    }
  }

  claim every prints in @trodden {
    if step.part_in(prints) is some(part) { result.has(span_of(part, step)) }
  }

  claim if is_clear_of(step, @trodden) { result.is_empty() }
  claim every prints in @trodden {
    if prints.covers(step) returns true { result.has(Span { start: 0, stop: step.length() }) }
  }

  var found = List<Span>()
  for i, prints in @trodden {
    invariant every it in @trodden[..i] {
      if step.part_in(it) is some(part) { found.has(span_of(part, step)) }
    }

    invariant if is_clear_of(step, @trodden) { found.is_empty() }
    invariant every it in @trodden[..i] {
      if it.covers(step) returns true { found.has(Span { start: 0, stop: step.length() }) }
    }

    if step.part_in(prints) is some(part) { found.push(span_of(part, step)) }
  }

  found
}

// It counts each hundredth of a pace of the step that's in nobody's prints.
fn Ground.fresh_length(self, step: Leg) -> Int {
  claim result == bare_length(@trodden_spans(step), 0, step.length())
  claim 0 <= result <= step.length()
  claim if @trodden_spans(step).is_empty() { result == step.length() }
  claim if @trodden_spans(step).has(Span { start: 0, stop: step.length() }) { result == 0 }

  uncovered(@trodden_spans(step), 0, step.length())
}

// The same, for just the start of some steps that are laid end to end.
pub fn Ground.fresh_until(self, steps: [Leg], reach: Size) -> Int {
  claim 0 <= result <= reach

  step = steps.first() else return 0
  part = min(reach, step.length())
  uncovered(@trodden_spans(step), 0, part) + @fresh_until(steps[1..], reach - part)
}

// No way between these two places can avoid a near miss for an outline that either is inside.
pub fn Ground.least_near_misses(self, from: Point, to: Point) -> Int {
  @outline_middles.count(middle => is_in_outline(from, middle) or is_in_outline(to, middle))
}

// Counts the hops over shunned prints, and the near misses, which are steps that enter an outline.
pub fn Ground.upsets(self, step: Leg) -> Int {
  step.times_over(@shunned) + @outline_middles.count(middle => enters_outline(step, middle))
}

// A hop is at the place where the step goes over the prints, and a near miss is at the place where
// it comes nearest to the outline's middle.
pub type Upset = hop | near_miss
pub data Mark { upset: Upset, at: Point }

pub fn Ground.marks(self, step: Leg) -> List<Mark> {
  claim result.size == @upsets(step)

  missed = @outline_middles.filter(middle => enters_outline(step, middle))
  prove missed.size == @outline_middles.count(middle => enters_outline(step, middle))
  step.places_over(@shunned).map(at => Mark { upset: :hop, at })
    + missed.map(middle => Mark { upset: :near_miss, at: step.nearest_to(middle) })
}

// Each part of a step counts once, and the fresh parts count again.
pub fn Ground.effort(self, step: Leg) -> Effort {
  claim if @bars(step) { result == barred }
  claim if not @bars(step) {
    result == @upsets(step) * upset_effort + step.length() + @fresh_length(step)
  }

  // Trails never make a step harder, and at best they halve it. One that it only crosses does
  // nothing, and one that it follows all the way does halve it, whatever others there are.
  spec walking = result - @upsets(step) * upset_effort
  claim if not @bars(step) { step.length() <= walking <= 2 * step.length() }
  claim if not @bars(step) and is_clear_of(step, @trodden) { walking == 2 * step.length() }
  claim every prints in @trodden {
    if prints.covers(step) returns true { @bars(step) or walking == step.length() }
  }

  if @bars(step) { return barred }
  step.length() + @fresh_length(step) + @upsets(step) * upset_effort
}

pub spec fn Ground.whole_effort(self, way: [Point]) -> Int {
  if way.size < 2 { return 0 }
  @whole_effort(way[..way.size - 1]) + @effort(Leg(way[way.size - 2], way[way.size - 1]))
}

pub fn Ground.effort_of(self, way: [Point]) -> Int {
  claim result == @whole_effort(way)

  var sum = 0
  for i in 1..way.size {
    invariant way.is_empty() or sum == @whole_effort(way[..i])

    sum += @effort(Leg(way[i - 1], way[i]))
  }

  sum
}

fn places_along(leg: Leg, spacing: Int) -> List<Point> {
  count = max(leg.length() / spacing, 1)
  List.filled_by(count + 1, i => leg.point_at(i, count))
}

// The places where turning could make a walk easier: at an obstacle's corner, at any pace of a
// trail, where trails cross, and just clear of shunned prints. Only those on a trail may be right
// against a wall. They're sorted, so that a tie can't be settled by the order in which earlier
// people came.
pub fn Ground.turning_places(self) -> List<Point> {
  claim every place in result { not @is_shunned(place) }

  on_trails = @trodden.flat_map(leg => @places_on(leg.undirected())) + crossings(@trodden)
  off_trails = @obstacles.flat_map(obstacle => obstacle.corners)
    + @outline_middles.flat_map(middle => @places_round(middle))
  places = on_trails + off_trails.filter(is_clear_of_walls)
  distinct(places.filter(place => not @is_shunned(place)))
}

pub fn Ground.is_shunned(self, place: Point) -> Bool { @shunned.any(prints => prints.holds(place)) }

// Stopping in shunned prints would get a walker over them without paying for a hop. And they turn
// right against a wall only where a trail runs.
pub fn Ground.allows_turn_at(self, place: Point) -> Bool {
  not @is_shunned(place)
    and (not @minds_walls or is_clear_of_walls(place) or @trodden.any(trail => trail.holds(place)))
}

// A trail can be worth following up to the edge of shunned prints, so its places are closer there.
fn Ground.places_on(self, trail: Leg) -> List<Point> {
  near_prints = places_along(trail, pace / 4)
    .filter(place => @shunned.any(prints => prints.is_within(5 * pace / 4, place)))
    .filter(place => not @shunned.any(prints => prints.is_within(3 * pace / 8, place)))
  places_along(trail, pace) + near_prints
}

// If the place to turn happens to be in the shunned prints, the snow just next to it will do.
fn Ground.places_round(self, middle: Point) -> List<Point> {
  outline_round(middle).corners.flat_map(place => {
    if @is_shunned(place) { octagon(place, pace / 8).corners } else { [place] }
  })
}

// A walker whose own straight way is in shunned prints can turn a little to one side of its middle.
fn Ground.places_beside(self, straight: Leg) -> List<Point> {
  claim every place in result { not @is_shunned(place) }

  if not @shunned.any(prints => straight.runs_along(prints)) { return [] }
  aside = min(straight.length() / 16, 2 * pace)
  octagon(straight.point_at(1, 2), aside).corners.filter(place => {
    is_clear_of_walls(place)
      and not @is_shunned(place)
      and not straight.is_within(3 * aside / 4, place)
  })
}

fn Ground.steps_between(self, stops: [Point]) -> List<List<Effort>> {
  claim result.size == stops.size and easiest.is_square(result)
  claim every a, from in stops {
    every b, to in stops {
      @effort(Leg(from, to)) returns _ and result[a][b] == @effort(Leg(from, to))
    }
  }

  stops.map(from => stops.map(to => @effort(Leg(from, to))))
}

// Which stops to turn at on the way from the first one to the second.
fn Ground.easiest_order(self, stops: [Point]) -> List<Int> {
  proved require stops.size >= 2
  claim is_way(result, stops.size, 0, 1)
  claim every other: List<Int> {
    if is_way(other, stops.size, 0, 1) {
      total(@steps_between(stops), result) <= total(@steps_between(stops), other)
    }
  }

  easiest_way(@steps_between(stops), 0, 1)
}

spec fn goes_by(way: [Point], stops: [Point]) -> Bool {
  stops.size >= 2
    and way.size >= 2
    and way[0] == stops[0]
    and way[way.size - 1] == stops[1]
    and every point in way { stops.has(point) }
}

// The easiest way from the first stop to the second.
fn Ground.easiest_by(self, stops: [Point]) -> List<Point> {
  proved require stops.size >= 2
  claim result == @easiest_order(stops).map(stop => stops[stop])
  claim goes_by(result, stops)
  claim every other: List<Point> {
    if goes_by(other, stops) { @whole_effort(result) <= @whole_effort(other) }
  }

  order = @easiest_order(stops)
  way = order.map(stop => stops[stop])
  spec steps = @steps_between(stops)
  proof same_effort(self, stops, steps, order, way)
  prove every other: List<Point> {
    if goes_by(other, stops) { @whole_effort(way) <= @whole_effort(other) }
  } by {
    if goes_by(other, stops) {
      spec numbers = numbered(other, stops)
      same_effort(self, stops, steps, numbers, other)
    }
  }

  way
}

// A way as the search would write it. A door can be among the stops twice.
spec fn numbered(way: [Point], stops: [Point]) -> List<Int> {
  require goes_by(way, stops)
  claim is_way(result, stops.size, 0, 1) and result.size == way.size
  claim every i, stop in result { stops[stop] == way[i] }

  range_list(0, way.size)
    .map(i => if i == 0 { 0 } else if i == way.size - 1 { 1 } else { stops.find(way[i]) else 0 })
}

proof fn same_effort(
  underfoot: Ground,
  stops: [Point],
  steps: [List<Effort>],
  order: [Int],
  way: [Point],
) {
  require steps.size == stops.size and easiest.is_square(steps)
  require every a, from in stops {
    every b, to in stops {
      underfoot.effort(Leg(from, to)) returns _ and steps[a][b] == underfoot.effort(Leg(from, to))
    }
  }

  require order.size == way.size
  require every i, stop in order { 0 <= stop < stops.size and stops[stop] == way[i] }
  claim total(steps, order) == underfoot.whole_effort(way)

  if way.size >= 2 {
    same_effort(underfoot, stops, steps, order[..way.size - 1], way[..way.size - 1])
  }
}

// Everywhere that someone may turn between two doors. The finer places are for threading between
// outlines.
pub data Places { usual: List<Point> = [], finer: List<Point> = [] }

pub fn Places.has(self, point: Point) -> Bool { @usual.has(point) or @finer.has(point) }

pub fn Ground.places_between(self, doors: Leg) -> Places {
  claim result.usual == @turning_places() + @places_beside(doors)
  claim every place in result.usual + result.finer { not @is_shunned(place) }

  Places { usual: @turning_places() + @places_beside(doors), finer: finer_places(self, doors) }
}

fn Ground.easiest_among(self, ends: Leg, places: Places) -> List<Point> {
  claim result.size >= 2 and result[0] == ends.from and result[result.size - 1] == ends.to
  claim every point in result { point == ends.from or point == ends.to or places.has(point) }
  claim every other: List<Point> {
    if goes_by(other, [ends.from, ends.to] + places.usual) {
      @whole_effort(result) <= @whole_effort(other)
    }
  }

  way = @easiest_by([ends.from, ends.to] + places.usual)
  if places.finer.is_empty() or ends.from == ends.to { return way }

  // The finer search isn't proved, so what it finds is checked.
  limit = @effort_of(way)
  threaded = way_under(self, limit, ends, places) else return way
  is_sound = threaded.first() == ends.from
    and threaded.last() == ends.to
    and threaded.all(point => point == ends.from or point == ends.to or places.has(point))
    and @effort_of(threaded) < limit
  if is_sound { threaded } else { panic("the finer search went wrong") }
}

// The way is always planned from the same end, so that a trail doesn't show which way it was
// walked, even where two ways tie.
pub fn Ground.easiest(self, from: Point, to: Point) -> List<Point> {
  claim result.size >= 2 and result[0] == from and result[result.size - 1] == to

  spec ends = Leg(from, to).undirected()
  spec places = @places_between(ends)
  spec planned = if to < from { result.reversed() } else { result }
  claim every point in result { point == from or point == to or places.has(point) }
  claim every other: List<Point> {
    if goes_by(other, [ends.from, ends.to] + places.usual) {
      @whole_effort(planned) <= @whole_effort(other)
    }
  }

  // Someone who stopped in shunned prints would get over them without paying for a hop.
  claim every point in result { point == from or point == to or not @is_shunned(point) }

  doors = Leg(from, to).undirected()
  way = @easiest_among(doors, @places_between(doors))
  if to < from { way.reversed() } else { way }
}

fn Ground.trouble(self, way: [Point]) -> Int {
  legs_of(way).sum(step => if @bars(step) { barred } else { @upsets(step) })
}

// What looks like one straight step can have bends that are too slight to see. A walker makes them,
// at any of these places, to clear something by a hair, or if no other way would be easier.
pub fn Ground.way_along(self, step: Leg, places: Places) -> List<Point> {
  claim result.size >= 2 and result[0] == step.from and result[result.size - 1] == step.to
  claim every point in result {
    point == step.from or point == step.to or (places.has(point) and is_on(step, point))
  }

  ends = step.undirected()
  bent = @easiest_among(ends, Places {
    usual: @of_use_along(step, places.usual),
    finer: @of_use_along(step, places.finer),
  })

  is_walked = bent.size == 2
    or @trouble(bent) < @trouble([ends.from, ends.to])
    or @effort_of(bent) <= @effort_of(@easiest_among(ends, places))
  if not is_walked { return [step.from, step.to] }
  if step.to < step.from { bent.reversed() } else { bent }
}

// No way takes less effort than its length, so a step that's all trodden has no use for any.
fn Ground.of_use_along(self, step: Leg, places: [Point]) -> List<Point> {
  claim every place in result { places.has(place) and is_on(step, place) }

  effort = @effort(step)
  places.filter(it => step.holds(it) and distance(step.from, it) + distance(it, step.to) < effort)
}

pub proof fn a_way_hides_its_direction(underfoot: Ground, from: Point, to: Point) {
  require from != to
  claim underfoot.easiest(from, to) == underfoot.easiest(to, from).reversed()
}
