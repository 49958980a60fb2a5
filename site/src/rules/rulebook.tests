// Checks walks and hints against the plain model of the rules that's in model.tests.
import random
import ./calendar { last_night, story_for }
import ./efforts { barred, in_paces }
import ./evening { Crossing, Evening, Trail, Van, ground_for, play, walk }
import ./geometry { Leg, Point }
import ./ground { Ground }
import ./hints { reasoning }
import ./model { Snow, blur, gap, is_slanting, point_along, steps_of }
import ./night { Night }
import ./pegs { pegs_at }
import ./people { Person }
import ./pricing { measure }
import ./samples { drawn_evening, points_at, written_down }
import ./supposing { Setting }
import ./town { Square }
import ./turning_places { places_in_snow }

type Across = Int where 0 <= it <= 4400
type Eighth = Int where 0 <= it <= 8

test "a step in line with shunned prints is barred just when they overlap" (
  ends: [Across; 2],
  marks: [Eighth; 4],
) {
  line = Leg(Point(ends[0], 0), Point(ends[1], 2800))
  [a, b, c, d] = marks
  if a == b or c == d { return }
  underfoot = Ground { shunned: [Leg(line.point_at(a, 8), line.point_at(b, 8))] }
  expect underfoot.bars(Leg(line.point_at(c, 8), line.point_at(d, 8)))
    == (max(min(a, b), min(c, d)) < min(max(a, b), max(c, d)))
}

type Aside = Int where -300 <= it <= 300

test "a step out of shunned prints is barred if it's still in them a pace later" (
  door: Across,
  aside: Aside,
) {
  underfoot = Ground { shunned: [Leg(Point(door, 0), Point(door, 2800))] }
  (out, back) = (Point(door + aside, 2000), Point(door, 0))
  step = each(Leg(out, back), Leg(back, out))
  if aside.abs() <= 80 { expect underfoot.bars(step) }
  if aside.abs() >= 120 { expect not underfoot.bars(step) }
}

type Column = Int where 1 <= it <= 10
type Row = Int where 0 <= it <= 4

// The trail zigzags from the north wall to the south. It and the step are on one coarse grid, so
// that steps often go exactly over its bends.
test "nobody gets to the other side of shunned prints without hopping them" (
  columns: [Column; 5],
  rows: [Row; 2],
) {
  zigzag = List.filled_by(5, row => Point(400 * columns[row], 700 * row))
  underfoot = Ground { shunned: steps_of(zigzag) }
  (from, to) = (Point(400 * each(0..=11), 700 * rows[0]), Point(400 * each(0..=11), 700 * rows[1]))
  if zigzag.has(from) or zigzag.has(to) or underfoot.bars(Leg(from, to)) { return }

  // A step along a wall only passes the trail's end.
  if from.y == to.y and rows[0] is 0 | 4 { return }
  changes_side = (from.x < zigzag[rows[0]].x) != (to.x < zigzag[rows[1]].x)
  expect (underfoot.upsets(Leg(from, to)) % 2 == 1) == changes_side
}

test "a hint says that its dashed way treads in shunned prints just when it does" {
  puzzle = Night(story_for(each(1..=last_night)))
  trails = play(puzzle.story.square, puzzle.story.answer)
  for i, trail in trails {
    snow = Snow(puzzle.story.square, puzzle.story.answer.van, trails[..i], trail)
    for clue in puzzle.clues.filter(it => it.crossing == trail.crossing) {
      words = reasoning(puzzle, clue)
      treads = steps_of(clue.shortcut).any(step => snow.is_in_shunned_prints(step))
      expect not (treads and words.contains("the bend wins"))
      if clue.cause is :shunned(_) { expect words.contains("treads in those prints") == treads }
    }
  }
}

// Someone with prints to shun may miss by `slack`, and anyone else by a quarter of a pace.
fn expect_easiest_after(square: Square, van: Van?, earlier: [Trail], trail: Trail, slack: Int) {
  snow = Snow(square, van, earlier, trail)
  effort = snow.effort_of(trail.points) else panic("the rules don't allow this way")

  // The game's own turning places are only more ways for the model to try.
  suggested = places_in_snow(ground_for(square, van, earlier, trail.crossing))
  rounding = if snow.shunned.is_empty() { 200 / 4 } else { slack }
  expect not snow.has_way_under(effort - rounding, trail.points, suggested: suggested)
}

fn expect_easiest(square: Square, proposed: Evening) {
  trails = play(square, proposed)
  for i, trail in trails {
    expect_easiest_after(square, proposed.van, trails[..i], trail, 200 / 3)
  }
}

test "on every real evening, everyone takes the easiest way that the rules allow" {
  set_time_limit(5m)
  story = story_for(each(1..=last_night))
  expect_easiest(story.square, story.answer)
}

test "in any theory, everyone takes the easiest way that the rules allow" {
  set_time_limit(15m)
  seed = each(0..4 * last_night)
  story = story_for(seed % last_night + 1)
  expect_easiest(story.square, drawn_evening(story, seed))
}

// What the last person pays in the replay of these rows, and what the tape reads for another way.
fn paid_and_taped(proposed: Evening, way: [(Int, Int)]) -> (Int, Int) {
  var trails = play(town.lantern_square, proposed)
  last = trails.pop() else panic("somebody has to cross")
  setting = Setting(town.lantern_square, written_down(proposed), last.crossing.walker)
  paid = ground_for(town.lantern_square, proposed.van, trails, last.crossing).effort_of(last.points)
  :paid(taped, _) = measure(setting, pegs_at(points_at(way))).total else panic("the way is barred")
  (paid, taped)
}

test "Otto turns in open snow if that saves him a hop" {
  crossings = [
    Crossing(:bruno, :metro, :pharmacy), Crossing(:ada, :barber, :bakery),
    Crossing(:felix, :barber, :pharmacy), Crossing(:otto, :pharmacy, :bakery),
  ]
  (paid, taped) = paid_and_taped(Evening { crossings }, [(2200, 0), (1700, 150), (700, 2800)])
  expect in_paces(taped) == "53.6" and paid <= taped
}

test "Pip slips between an outline and the wall if that saves her two near misses" {
  crossings = [
    Crossing(:bruno, :pharmacy, :laundry), Crossing(:felix, :laundry, :metro),
    Crossing(:otto, :pharmacy, :barber), Crossing(:celeste, :bakery, :pharmacy),
    Crossing(:pip, :pharmacy, :bakery),
  ]
  (paid, taped) = paid_and_taped(Evening { crossings, van: Van { column: 10, row: 4 } }, [
    (2200, 0), (1825, 20), (1427, 250), (1250, 427), (700, 2800),
  ])

  expect in_paces(taped) == "95.2" and paid <= taped
}

// The places along an outline are two fifths of a pace apart, and a sharp turn can lose all of
// that.
const threading_slack = 200 / 2

// A search of 24,000 drawn theories, with turns anywhere, found these the hardest to thread. Each
// has its night, its seed, the walker and the best way that was found.
const hemmed_in: List<(Int, Int, Person, List<(Int, Int)>)> = [
  (9, 19806, :otto, [(700, 2800), (705, 817), (1812, 212), (1812, 162), (2200, 0)]),
  (9, 1802, :pip, [(0, 1200), (80, 1073), (350, 750), (2200, 0)]),
  (9, 2196, :pip, [(600, 0), (3142, 1449), (4400, 1700)]),
  (27, 19827, :pip, [(600, 0), (676, 11), (3800, 0)]),
  (9, 22006, :otto, [(0, 1200), (1278, 448), (1278, 447), (1798, 195), (1808, 138), (2200, 0)]),
  (9, 14120, :otto, [(2000, 2800), (675, 2100), (631, 858), (1812, 212), (1812, 162), (2200, 0)]),
  (9, 17284, :pip, [(700, 2800), (1682, 652), (1816, 50), (2200, 0)]),
  (9, 2136, :pip, [(2000, 2800), (1350, 1450), (1302, 1003), (2200, 0)]),
  (9, 9050, :otto, [(0, 1200), (486, 1008), (517, 1036), (3800, 0)]),
  (13, 3973, :otto, [(3600, 0), (3411, 365), (3439, 408), (2923, 1723), (3800, 2800)]),
]

test "Pip and Otto take the easiest way even when they're hemmed in" {
  (number, seed, walker, found) = each(hemmed_in)
  story = story_for(number)
  proposed = drawn_evening(story, seed)
  trails = play(story.square, proposed)
  place = trails.find_where(it => it.crossing.walker == walker) else panic("they're out tonight")
  snow = Snow(story.square, proposed.van, trails[..place], trails[place])
  (own, rival) = (trails[place].points, points_at(found))
  expect own.has(rival[0]) and own.has(rival[rival.size - 1])
  [some(paid), some(least)] =
    [own, rival].map(way => snow.effort_of(way)) else panic("the rules don't allow these ways")
  expect paid <= least + threading_slack
}

test "the largest miss that's known is the one in README.md" {
  crossings = [
    Crossing(:bruno, :records, :metro), Crossing(:celeste, :pharmacy, :records),
    Crossing(:ada, :pharmacy, :metro), Crossing(:felix, :pharmacy, :records),
    Crossing(:otto, :records, :pharmacy), Crossing(:pip, :pharmacy, :records),
  ]
  (square, van) = (story_for(9).square, Van { column: 11, row: 3 })
  trails = play(square, Evening { crossings, van })
  (otto, pip) = (trails[4].points, trails[5].points)
  expect otto[1..otto.size - 1] == [Point(2950, 227), Point(2773, 50)]
  expect in_paces(ground_for(square, van, trails[..4], crossings[4]).effort_of(otto)) == "34.6"

  underfoot = ground_for(square, van, trails[..5], crossings[5])
  expect pip[1..pip.size - 1] == [Point(1750, 350), Point(1750, 850), Point(3155, 2382)]
  expect in_paces(underfoot.effort_of(pip)) == "56.9"
  squeezed = [Point(2200, 0), Point(2412, 112), Point(2862, 562), Point(3500, 2800)]
  expect in_paces(underfoot.effort_of(squeezed)) == "52.0"
}

// Drawn theories seldom crowd a door with outlines, so here Felix bends twice near one.
test "someone who shuns a trail that bends by their door takes the easiest way that the rules allow" {
  set_time_limit(10m)
  seed = each(0..120)
  square = town.lantern_square
  var rng = random.new(seed)
  doors = rng.sample(square.doors, 4)
  door = doors[0].point()
  bends = List.filled_by(
    2,
    _ => Point(
      (door.x + rng.below(1201) - 600).clamp(50, 4350),
      (door.y + rng.below(1201) - 600).clamp(50, 2750),
    ),
  )

  start = doors[if seed % 2 == 0 { 0 } else { 2 }]
  points = [start.point()] + bends + [doors[3].point()]
  felix = Trail {
    crossing: Crossing(:felix, start.shop, doors[3].shop),
    points,
    broken: steps_of(points),
  }

  otto = walk(square, none, [felix], Crossing(:otto, doors[0].shop, doors[1].shop))

  // The model doesn't settle whether a door that's within a hair of an outline is inside it.
  if Snow(square, none, [felix], otto).is_skirting(Leg(door, door)) { return }
  expect_easiest_after(square, none, [felix], otto, threading_slack)
}

// Drawn theories seldom put two people on one line, so this tries every way to do it along a wall.
test "whoever comes second along a wall takes the easiest way that the rules allow" {
  set_time_limit(5m)
  square = calendar.square_for(each(0..3))
  side = each(town.Side.north, town.Side.south)
  shops = square.doors.filter(door => door.side == side).map(door => door.shop)
  (a, b) = each((0, 1), (0, 2), (1, 2))
  (c, d) = each((0, 1), (0, 2), (1, 2))
  second = Crossing(each(Person.ada, Person.otto), shops[c], shops[d])
  expect_easiest(square, Evening { crossings: [Crossing(:felix, shops[a], shops[b]), second] })
}

// Steps along each trail, on past its bends, exactly over them, and between places drawn at random.
fn drawn_steps(snow: Snow, edit rng: random.Rng) -> List<Leg> {
  var along = List<Leg>(), across = List<Leg>(), places = List<Point>()
  for _ in 0..10 { places.push(Point(rng.below(4401), rng.below(2801))) }
  for leg in snow.trodden {
    on_trail = point_along(leg, rng.float() * gap(leg.from, leg.to))
    places.push(on_trail)
    along.push(Leg(leg.from, on_trail))
    along.push(Leg(leg.from, point_along(leg, gap(leg.from, leg.to) + 200.0)))
    (x, y) = (rng.below(400), rng.below(800) - 400)
    across.push(Leg(Point(leg.to.x - x, leg.to.y - y), Point(leg.to.x + x, leg.to.y + y)))
  }

  for _ in 0..30 {
    ends = rng.sample(places, 2)
    across.push(Leg(ends[0], ends[1]))
  }

  across.retain(step => snow.has_room_at(step.from) and snow.has_room_at(step.to))

  // A step of under half a pace can be wholly in prints that it's at an angle to.
  (along + across).filter(step => gap(step.from, step.to) >= 50.0)
}

// Returns how many steps were drawn, and how many of them the rules settle.
fn expect_same_efforts(square: Square, proposed: Evening, edit rng: random.Rng) -> (Int, Int) {
  var drawn = 0, compared = 0
  trails = play(square, proposed)
  for i, trail in trails {
    snow = Snow(square, proposed.van, trails[..i], trail)
    underfoot = ground_for(square, proposed.van, trails[..i], trail.crossing)
    (walked, others) = (steps_of(trail.points), drawn_steps(snow, edit rng))
    drawn += walked.size + others.size

    // Where shunned trails part too slowly to see, there's no saying where their corner is.
    if snow.shunned.any(leg => is_slanting(leg, snow.shunned)) { continue }
    expect underfoot.outline_middles.size == snow.corners.size
    expect snow.corners.all(
      corner => underfoot.outline_middles.any(it => gap(it, corner) <= F64(blur))
    )

    for step in walked + others.filter(it => not snow.is_skirting(it)) {
      if is_slanting(step, snow.trodden) { continue }
      compared += 1

      // The model overlooks up to a fifth of a pace of prints, which is a tenth of a pace of
      // effort.
      expect (underfoot.effort(step) - (snow.effort(step) else barred)).abs() <= 20
    }
  }

  (drawn, compared)
}

test "the game and the model find the same corners, and give each step the same effort" {
  set_time_limit(5m)
  number = each(1..=last_night)
  story = story_for(number)
  var rng = random.new(number), drawn = 0, compared = 0
  for proposed in [story.answer]
      + List.filled_by(25, i => drawn_evening(story, 1000 * number + i)) {
    counts = expect_same_efforts(story.square, proposed, edit rng)
    drawn += counts.0
    compared += counts.1
  }

  expect compared * 100 >= drawn * 90
}

test "they agree for Pip after any two walks along a wall, where one can end inside the other" {
  square = calendar.square_for(each(0..3))
  side = each(town.Side.north, town.Side.south)
  shops = square.doors.filter(door => door.side == side).map(door => door.shop)
  var crossings = List<Crossing>(), rng = random.new(1)
  for walker in [Person.ada, :bruno, :pip] {
    (from, to) = each((0, 1), (0, 2), (1, 2))
    crossings.push(Crossing(walker, shops[from], shops[to]))
  }

  (drawn, compared) = expect_same_efforts(square, Evening { crossings }, edit rng)
  expect compared * 100 >= drawn * 90
}
