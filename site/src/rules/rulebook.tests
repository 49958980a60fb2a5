// Checks walks and hints against a plain model of the rules, as the player is told them. It works
// from the earlier trails themselves, and has its own idea of what it is to walk along one.
// It shares only the obstacles and the counting of hops with the code that it checks.
import random
import ./calendar { last_night, story_for }
import ./evening { Crossing, Evening, Trail, ground_for, parking_places, play }
import ./geometry { Leg, Point, distance, legs_of, pace }
import ./ground { Ground, fresh_pace, hop }
import ./hints { reasoning }
import ./night { Night }
import ./people { Person }
import ./town { Square }

// How far along the step a point is, and how far to one side of it.
fn bearings(step: Leg, point: Point) -> (F64, F64) {
  (dx, dy) = (F64(step.to.x - step.from.x), F64(step.to.y - step.from.y))
  (x, y) = (F64(point.x - step.from.x), F64(point.y - step.from.y))
  length = (dx * dx + dy * dy).sqrt()
  ((x * dx + y * dy) / length, (y * dx - x * dy) / length)
}

// Where the step enters these prints and leaves them, if it's in them for over a fifth of a pace.
fn span_in(step: Leg, prints: Leg) -> (F64, F64)? {
  ((a, a_aside), (b, b_aside)) = (bearings(step, prints.from), bearings(step, prints.to))
  (start, stop) = (max(min(a, b), 0.0), min(max(a, b), bearings(step, step.to).0))
  is_along = stop - start > 20.0
    and [start, stop].all(at => (a_aside + (b_aside - a_aside) * (at - a) / (b - a)).abs() <= 6.0)
  if is_along { (start, stop) } else { none }
}

fn shunned_by(walker: Person, earlier: [Trail]) -> List<Leg> {
  earlier
    .filter(trail => walker == :pip or (walker == :otto and trail.crossing.walker == :felix))
    .flat_map(trail => legs_of(trail.points))
}

// Whether the whole of the step's first or last pace is within reach of the prints.
fn grazes(step: Leg, prints: Leg, reach: Int) -> Bool {
  step.length() >= pace and [step, Leg(step.to, step.from)].any(leg => {
    prints.is_within(reach, leg.from) and prints.is_within(reach, leg.point_at(pace, leg.length()))
  })
}

fn treads_in(way: [Point], prints: [Leg]) -> Bool {
  legs_of(way)
    .any(step => prints.any(leg => span_in(step, leg) is not none or grazes(step, leg, 2)))
}

type Across = Int where 0 <= it <= 4400
type Eighth = Int where 0 <= it <= 8

test "a step in line with shunned prints is barred just when they overlap" (
  ends: [Across; 2],
  marks: [Eighth; 4],
) {
  line = Leg(Point(ends[0], 0), Point(ends[1], 2800))
  [a, b, c, d] = marks
  if a == b or c == d { return }
  underfoot = Ground { shunned: [Leg(line.point_at(a, 8), line.point_at(b, 8))] }
  expect underfoot.bars(Leg(line.point_at(c, 8), line.point_at(d, 8)))
    == (max(min(a, b), min(c, d)) < min(max(a, b), max(c, d)))
}

type Aside = Int where -300 <= it <= 300

test "a step out of shunned prints is barred if it's still in them a pace later" (
  door: Across,
  aside: Aside,
) {
  underfoot = Ground { shunned: [Leg(Point(door, 0), Point(door, 2800))] }
  (out, back) = (Point(door + aside, 2000), Point(door, 0))
  step = each(Leg(out, back), Leg(back, out))
  if aside.abs() <= 80 { expect underfoot.bars(step) }
  if aside.abs() >= 120 { expect not underfoot.bars(step) }
}

test "a hint says that its dashed way treads in shunned prints just when it does" {
  puzzle = Night(story_for(each(1..=last_night)))
  trails = play(puzzle.story.square, puzzle.story.answer)
  for i, trail in trails {
    shunned = shunned_by(trail.crossing.walker, trails[..i])
    for clue in puzzle.clues.filter(it => it.crossing == trail.crossing) {
      words = reasoning(puzzle, clue)
      treads = treads_in(clue.shortcut, shunned)
      expect not (treads and words.contains("the bend wins"))
      if clue.cause is :shunned(_) { expect words.contains("treads in those prints") == treads }
    }
  }
}

data Snow { underfoot: Ground, trodden: List<Leg>, shunned: List<Leg> }

// This is none if the rules don't allow the step.
fn Snow.effort(self, step: Leg) -> Int? {
  if @underfoot.obstacles.any(obstacle => obstacle.blocks(step)) { return none }
  if @shunned.any(prints => span_in(step, prints) is not none) { return none }

  spans = @trodden.filter_map(prints => span_in(step, prints))
  var easy = 0.0, reached = 0.0
  for (start, stop) in spans.sorted_by(span => whole(span.0)) {
    easy += max(stop - max(start, reached), 0.0)
    reached = max(reached, stop)
  }

  2 * step.length() - whole(easy) + @underfoot.hops(step) * hop
}

fn whole(length: F64) -> Int { length.round().to_int() else panic("a length is finite") }

// Besides the places that walkers consider, these are every whole pace of the open square, and
// every quarter of a pace of each trail.
fn Snow.places(self) -> List<Point> {
  var all = List<Point>()
  for x in 1..44 {
    for y in 1..28 { all.push(Point(x * pace, y * pace)) }
  }

  for leg in @trodden {
    quarters = leg.length() * 4 / pace + 1
    for i in 0..=quarters { all.push(leg.point_at(i, quarters)) }
  }

  all.retain(place => not @shunned.any(prints => prints.is_within(pace / 8, place)))
  all + @underfoot.turning_places()
}

// Whether any way through those places takes less effort than the limit. No way takes less than
// its length, which rules out most steps before they're priced.
fn Snow.has_way_under(self, limit: Int, from: Point, to: Point) -> Bool {
  var open: List<(Point, Int)> = [(from, 0), (to, limit)]
  open.append(ground.distinct(@places()).map(place => (place, limit)))
  loop {
    (here, spent) = open.min_by(((place, effort)) => effort + distance(place, to)) else return false
    if spent + distance(here, to) >= limit { return false }
    if here == to { return true }

    open.retain(((place, _)) => place != here)
    for edit next in open {
      least = spent + distance(here, next.0)
      if least >= next.1 or least + distance(next.0, to) >= limit { continue }

      // A rival way has to be clear of shunned prints however it's rounded.
      if @shunned.any(prints => grazes(Leg(here, next.0), prints, 7)) { continue }
      effort = @effort(Leg(here, next.0)) else continue
      next.1 = min(next.1, spent + effort)
    }
  }
}

fn expect_easiest(square: Square, proposed: Evening) {
  trails = play(square, proposed)
  for i, trail in trails {
    snow = Snow {
      underfoot: ground_for(square, proposed.van, trails[..i], trail.crossing),
      trodden: trails[..i].flat_map(earlier => legs_of(earlier.points)),
      shunned: shunned_by(trail.crossing.walker, trails[..i]),
    }

    efforts = legs_of(trail.points).map(step => snow.effort(step))
    expect not efforts.has(none) and not treads_in(trail.points, snow.shunned)

    rounding = if snow.shunned.is_empty() { fresh_pace / 4 } else { fresh_pace / 3 }
    limit = efforts.filter_map(effort => effort).sum() - rounding
    expect not snow.has_way_under(limit, trail.points[0], trail.points[trail.points.size - 1])
  }
}

// Anything that a player could enter for this night: any order, any doors and any parking place.
fn any_theory(story: night.Story, seed: Int) -> Evening {
  var rng = random.new(seed), crossings = List<Crossing>()
  for real in story.answer.crossings {
    doors = rng.sample(story.square.doors, 2)
    crossings.push(Crossing(real.walker, doors[0].shop, doors[1].shop))
  }

  rng.shuffle(edit crossings)
  van = rng.sample(parking_places(), 1)[0]
  Evening { crossings, van: story.answer.van.map(_ => van) }
}

test "in any theory, everyone takes the easiest way that the rules allow" {
  set_time_limit(15m)
  seed = each(0..4 * last_night)
  story = story_for(seed % last_night + 1)
  expect_easiest(story.square, any_theory(story, seed))
}

// Drawn theories seldom put two people on one line, so this tries every way to do it along a wall.
test "whoever comes second along a wall takes the easiest way that the rules allow" {
  set_time_limit(5m)
  square = calendar.square_for(each(0..3))
  side = each(town.Side.north, town.Side.south)
  shops = square.doors.filter(door => door.side == side).map(door => door.shop)
  (a, b) = each((0, 1), (0, 2), (1, 2))
  (c, d) = each((0, 1), (0, 2), (1, 2))
  second = Crossing(each(Person.ada, Person.otto), shops[c], shops[d])
  expect_easiest(square, Evening { crossings: [Crossing(:felix, shops[a], shops[b]), second] })
}
