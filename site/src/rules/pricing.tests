import random
import ./calendar { last_night, story_for }
import ./efforts { barred }
import ./evening { Crossing, Trail, ground_for, play }
import ./geometry { Point, crossings }
import ./peg_placement { landmarks }
import ./model { Snow, is_slanting, steps_of }
import ./night { Night }
import ./people { Person }
import ./samples { drawn_evening, points_at, written_down }
import ./supposing { Omission }
import ./clues
import ./town
import ./walking { way_taken }

fn as_answered(number: calendar.NightNumber, walker: Person?) -> Setting {
  story = story_for(number)
  Setting(story.square, written_down(story.answer), walker)
}

fn along(setting: Setting, way: [(Int, Int)]) -> Measure {
  measure(setting, pegs_at(points_at(way)))
}

fn effort_in(price: Price) -> Int {
  if price is :paid(effort, _) { effort } else { barred }
}

fn shown(measured: Measure) -> List<Text> {
  measured.readings.map(it => if it.price is :barred(bar) {
    copy bar.name
  } else {
    in_paces(effort_in(it.price))
  })
}

test "only the legs that are to blame lose their figures" {
  through = along(as_answered(3, none), [(0, 1400), (1000, 1400), (3000, 1400), (3000, 0)])
  expect shown(through) == ["10.0", "fountain", "14.0"] and through.total == :barred(:fountain)
  market = along(as_answered(7, none), [(500, 2100), (1700, 2100), (3200, 1500)])
  expect shown(market) == ["kiosk", "van"] and market.total == :barred(:kiosk)
}

test "the total's reason is a barred leg before a barred turn, even if the turn comes first" {
  through = along(as_answered(3, :dov), [(300, 300), (0, 500), (1000, 1400), (3000, 1400)])
  expect shown(through) == ["turn_at_wall", "turn_at_wall", "fountain"]
  expect through.total == :barred(:fountain)
}

test "both legs at a turn in shunned prints lose their figures" {
  turned = along(as_answered(4, :pip), [(700, 0), (700, 400), (1714, 838), (2100, 0)])
  expect shown(turned) == ["4.0", "turn_in_prints", "turn_in_prints"]
  expect turned.total == :barred(:turn_in_prints)
}

test "both legs at a turn against any wall lose their figures, but not for Nobody" {
  (wall, inside) = each(
    ((2000, 0), (2000, 1)),
    ((2000, 2800), (2000, 2799)),
    ((0, 500), (1, 500)),
    ((4400, 500), (4399, 500)),
  )

  way = [(1000, 300), (1000, 700), wall, (3000, 700)]
  turned = along(as_answered(1, :bruno), way)
  expect shown(turned) == ["4.0", "turn_at_wall", "turn_at_wall"]
  expect turned.total == :barred(:turn_at_wall)
  expect along(as_answered(1, none), way).total is :paid(_, _)
  expect along(as_answered(1, :bruno), [way[0], way[1], inside, way[3]]).total is :paid(_, _)
}

// Each way goes through the Florist's outline once, and touches no other.
test "each turn during a near miss counts it once more" {
  (turns, misses) = each(([(3500, 200)].list(), 2), ([(3500, 200), (3700, 200)].list(), 3))
  total = along(as_answered(4, :pip), [(3000, 400)] + turns + [(4200, 400)]).total
  expect total.marks().count(mark => mark.upset == :near_miss) == misses
}

test "a way may start on a wall, keep along it and end on it" {
  expect shown(along(as_answered(1, :bruno), [(100, 0), (600, 0), (1900, 0)])) == ["5.0", "13.0"]
}

// Felix's trail ends at the Billiards, and Dov's at the Garage.
test "Otto may turn at a door on Dov's trail, but not on Felix's, and not on none" {
  otto = as_answered(6, :otto)
  expect along(otto, [(300, 300), (0, 1000), (300, 1900)]).total is :paid(_, _)
  way = [(4300, 2500), (3700, 2800), (4300, 2700)]
  expect along(otto, way).total == :barred(:turn_in_prints)
  expect along(otto.without([:trail(:felix)]), way).total == :barred(:turn_at_wall)
}

test "a leg that's supposed trodden counts half for Nobody, and nothing changes for a person" {
  pegs = [
    Peg { at: Point(0, 100) },
    Peg { at: Point(900, 100), is_trodden: true },
    Peg { at: Point(100, 100) },
  ]
  expect shown(measure(as_answered(1, none), pegs)) == ["4.5", "8.0"]
  expect shown(measure(as_answered(1, :bruno), pegs)) == ["9.0", "8.0"]
}

// Dov's trail goes straight from the Baths to the Toyshop, at 38 across and 28 down.
test "the legs of one straight stretch each say what they're on" {
  setting = as_answered(3, :ada)
  expect along(setting, [(0, 1600), (1900, 2200), (3800, 2800)]).readings.map(it => it.footing)
    == [:trodden, :trodden]
  ada = as_answered(3, :celeste).trails[1].points
  (last, door) = (ada[ada.size - 2], ada[ada.size - 1])
  way = [-2, -1, 1, 4].map(quarters => Leg(last, door).point_at(quarters, 4))
  expect measure(as_answered(3, :celeste), pegs_at(way)).readings.map(it => it.footing)
    == [:fresh, :mixed, :trodden]
}

// Bruno's long step passes a hair from the end of Ada's trail, so it's trodden as far as that.
test "a trail reads the same from either end, even a hair from another" {
  trodden = [Leg(Point(2847, 2170), Point(4400, 1700))]
  ada = Trail { crossing: Crossing(:ada, :noodles, :laundry), points: [], broken: trodden }
  setting = Setting { square: town.lantern_square, walker: :bruno, trails: [ada], van: none }
  way = [(4400, 1700), (3429, 1994), (700, 2800)]
  expect in_paces(effort_in(along(setting, each(way, way.reversed())).total)) == "30.5"
}

// The leg cuts the fountain's corner at 25.4, 15.39 by a thirtieth of a pace.
test "a leg that a hair's bend gets past the fountain has a figure" {
  setting = as_answered(3, none)
  expect shown(along(setting, [(3600, 0), (1823, 2570)])) == ["31.3"]
  expect shown(along(setting, [(3600, 0), (1813, 2570)])) == ["fountain"]
}

test "ways tie just when their figures match" {
  expect compare(:paid(3991, []), :paid(4009, [])) == :tie
  expect compare(:paid(4009, []), :paid(4011, [])) == :first
  expect compare(:paid(4011, []), :paid(4009, [])) == :second
  expect compare(:paid(9000, []), :barred(:van)) == :only_first
  expect compare(:barred(:van), :paid(9000, [])) == :only_second
  expect compare(:barred(:van), :barred(:van)) == :neither
}

test "the tape prices everyone's trail just as they did in the replay" {
  set_time_limit(5m)
  number = each(1..=last_night)
  story = story_for(number)
  for proposed in [story.answer]
      + List.filled_by(10, i => drawn_evening(story, 1000 * number + i)) {
    trails = play(story.square, proposed)
    for i, trail in trails {
      setting = Setting {
        square: story.square,
        walker: trail.crossing.walker,
        trails: trails[..i],
        van: proposed.van,
      }

      underfoot = ground_for(story.square, proposed.van, trails[..i], trail.crossing)
      for way in [trail.points, trail.points.reversed()] {
        expect effort_in(measure(setting, pegs_at(way)).total) == underfoot.effort_of(trail.points)
      }
    }
  }
}

// Returns false if the rules don't settle this way to a hundredth of a pace.
fn agrees_with_model(setting: Setting, snow: Snow, way: [Point]) -> Bool {
  steps = steps_of(way)
  if snow.shunned.any(leg => is_slanting(leg, snow.shunned)) { return false }
  if steps.any(step => snow.is_skirting(step) or is_slanting(step, snow.trodden)) { return false }
  if steps.any(step => snow.is_blocked_by_a_hair(step)) { return false }
  bends = way[1..way.size - 1]
  if not bends.all(place => snow.has_room_at(place)) { return false }

  measured = measure(setting, pegs_at(way))
  if bends.any(place => snow.is_walled_in_at(place)) {
    expect measured.total is :barred(_)
    return true
  }

  for i, step in steps {
    price = measured.readings[i].price
    expect (effort_in(price) - (snow.effort(step) else barred)).abs() <= 20
    if price is :paid(_, marks) {
      expect marks.count(mark => mark.upset == :hop) == snow.hops(step)
      expect marks.count(mark => mark.upset == :near_miss) == snow.near_misses(step)
      expect marks.all(mark => model.gap_to(step, mark.at) <= 2.0)
    }
  }

  expect (measured.total is :barred(_)) == (snow.effort_of(way) is none)
  true
}

test "between any two doors, the model gives each leg the same figure, hops and near misses" {
  set_time_limit(5m)
  number = each(1..=last_night)
  story = story_for(number)
  var rng = random.new(number), drawn = 0, compared = 0
  for proposed in [story.answer, drawn_evening(story, number), drawn_evening(story, 100 + number)] {
    for crossing in proposed.crossings {
      setting = Setting(story.square, written_down(proposed), crossing.walker)
      for _ in 0..10 {
        doors = rng.sample(story.square.doors, 2).map(door => door.point())
        bends = List.filled_by(rng.below(3), _ => Point(rng.below(4401), rng.below(2801)))
        way = [doors[0]] + bends + [doors[1]]
        own = evening.Trail { crossing, points: way, broken: [] }
        drawn += 1
        if agrees_with_model(setting, Snow(story.square, proposed.van, setting.trails, own), way) {
          compared += 1
        }
      }
    }
  }

  expect compared * 100 >= drawn * 80
}

fn places_on_walls() -> List<Point> {
  List.filled_by(89, i => [Point(50 * i, 0), Point(50 * i, 2800)]).flat_map(it => it)
    + List.filled_by(57, i => [Point(0, 50 * i), Point(4400, 50 * i)]).flat_map(it => it)
}

test "on no real evening does the tape find anyone an easier way by turning at a wall" {
  set_time_limit(2m)
  number = each(1..=last_night)
  story = story_for(number)
  for trail in play(story.square, story.answer) {
    (setting, real) = (as_answered(number, trail.crossing.walker), trail.points)
    walked = effort_in(measure(setting, pegs_at(real)).total)
    for place in places_on_walls() {
      way = [real[0], place, real[real.size - 1]]
      expect effort_in(measure(setting, pegs_at(way)).total) > walked - 200 / 4
    }
  }
}

test "at each half pace of the walls, the tape refuses just the turns that the model does" {
  set_time_limit(5m)
  number = each(1..=last_night)
  story = story_for(number)
  for proposed in [story.answer, drawn_evening(story, number)] {
    for trail in play(story.square, proposed) {
      setting = Setting(story.square, written_down(proposed), trail.crossing.walker)
      for left_out in [none] + setting.trails.map(it => some(it.crossing)) {
        snow = Snow(story.square, proposed.van, setting.trails, trail, without: left_out)
        ticked = if left_out is some(it) { setting.without([:trail(it.walker)]) } else { setting }
        for place in places_on_walls() {
          // The rules don't settle a place that's within a hair of a trail's edge.
          if snow.is_walled_in_at(place) != snow.is_walled_in_at(place, reach: 12.0) { continue }

          // The way goes a step to the wall, and straight back.
          inside = Point(place.x.clamp(10, 4390), place.y.clamp(10, 2790))
          is_refused = measure(ticked, pegs_at([inside, place, inside])).total is :barred(_)
          expect is_refused == (snow.is_walled_in_at(place) or not snow.has_room_at(place))
        }
      }
    }
  }
}

fn cause_of(clue: clues.Clue) -> Omission {
  if clue.earlier() is some(it) { :trail(it.walker) } else { :van }
}

test "with the answer in the notebook, the tape gives every figure of every hint" {
  set_time_limit(2m)
  number = each(1..=last_night)
  puzzle = Night(story_for(number))
  for clue in puzzle.clues {
    with_cause = as_answered(number, clue.crossing.walker)
    without_cause = with_cause.without([cause_of(clue)])

    // The player can peg each bend exactly, and doesn't know which way the trail was walked.
    expect clue.way.all(point => landmarks(puzzle.evidence).has(point))
    for (setting, way, effort) in [
      (with_cause, clue.way, clue.with_cause.walked),
      (with_cause, clue.shortcut, clue.with_cause.shortcut),
      (without_cause, clue.way, clue.without_cause.walked),
      (without_cause, clue.shortcut, clue.without_cause.shortcut),
    ] {
      for pegged in [way, way.reversed()] {
        expect effort_in(measure(setting, pegs_at(pegged)).total) == min(effort, barred)
      }
    }
  }
}

// A peg within a tenth of a pace of a bend is as much the bend as the other is, so it isn't extra.
fn with_extra_pegs(way: [Point], extras_on: fn(Leg) -> List<Point>) -> List<Point> {
  var pegged: List<Point> = [way[0]]
  for step in legs_of(way) {
    extras = extras_on(step).filter(it => min(distance(step.from, it), distance(it, step.to)) > 10)
    pegged.append(extras.sorted_by(extra => distance(step.from, extra)))
    pegged.push(step.to)
  }

  pegged
}

fn expect_same_total(setting: Setting, way: [Point], pegged: [Point]) {
  measured = measure(setting, pegs_at(pegged))
  (plain, extra) = (measure(setting, pegs_at(way)).total, measured.total)

  // Every leg has a label, and the labels add up to the total.
  expect measured.readings.map(it => it.leg) == legs_of(pegged)
  expect min(measured.readings.sum(it => effort_in(it.price)), barred) == effort_in(extra)
  expect effort_in(extra) == effort_in(plain)
  expect extra.marks().sorted_by(mark => mark.at) == plain.marks().sorted_by(mark => mark.at)
}

test "pegging every fork and crossing on the way changes no hint's figures" {
  set_time_limit(2m)
  number = each(1..=last_night)
  puzzle = Night(story_for(number))
  places = landmarks(puzzle.evidence)
  for clue in puzzle.clues {
    setting = as_answered(number, clue.crossing.walker)
    for way in [clue.way, clue.shortcut] {
      pegged = with_extra_pegs(way, step => places.filter(place => step.holds(place)))
      expect_same_total(setting, way, pegged)
      expect_same_total(setting.without([cause_of(clue)]), way, pegged)
    }
  }
}

test "extra pegs where a way crosses trails, or anywhere else along it, change no total" {
  set_time_limit(5m)
  number = each(1..=last_night)
  story = story_for(number)
  var rng = random.new(number)
  places = landmarks(Night(story).evidence)
  for trail in play(story.square, story.answer) {
    setting = as_answered(number, trail.crossing.walker)
    legs = setting.trails.flat_map(it => legs_of(it.points))
    for way in [trail.points] + List.filled_by(20, i => rng.sample(places, 2 + i % 3)) {
      shares = List.filled_by(2, _ => rng.below(1001))
      pegged = with_extra_pegs(way, step => {
        legs.flat_map(leg => crossings([step, leg]))
          + shares.map(share => step.point_at(share, 1000))
      })

      expect_same_total(setting, way, pegged)
    }
  }
}

// Two legs that are a few hundredths of a pace out of line.
fn slight_bend(edit rng: random.Rng) -> List<Point> {
  (from, to) = (Point(0, 100 + rng.below(2600)), Point(4400, 100 + rng.below(2600)))
  Point { x, y } = Leg(from, to).point_at(100 + rng.below(800), 1000)
  [from, Point(x, y + rng.below(41) - 20), to]
}

// Drawn theories seldom have a bend that's too slight to see, so here the snow is made for them.
test "beside a trail that's all but straight, the tape gives what was paid, with any extra peg" {
  set_time_limit(5m)
  var rng = random.new(each(0..200))
  (earlier, crossing) = (slight_bend(edit rng), Crossing(:ada, :metro, :laundry))
  trail = Trail { crossing, points: earlier, broken: legs_of(earlier) }
  setting = Setting { square: town.lantern_square, walker: :bruno, trails: [trail], van: none }
  [from, to] = [earlier[0], earlier[2]].map(end => Point(end.x, end.y + rng.below(21) - 10))
    else panic("a way has two ends")

  underfoot = setting.ground_for([from, to])
  way = way_taken(underfoot, from, to)
  for pegged in [way, way.reversed()] {
    expect effort_in(measure(setting, pegs_at(pegged)).total) == underfoot.effort_of(way)
  }

  for share in 1..20 {
    expect_same_total(setting, way, with_extra_pegs(way, step => [step.point_at(share, 20)]))
  }
}

// The way cuts the corner of the van or of an outline, or misses it, by a few hundredths of a pace.
test "an extra peg changes no total on a straight way that skirts something" {
  set_time_limit(5m)
  var rng = random.new(each(0..100))
  setting = as_answered(9, each(none, some(Person.otto), some(Person.pip)))
  underfoot = setting.ground_for([])
  tip = rng.sample(
    peg_placement.corners_on(underfoot.obstacles, underfoot.outline_middles, []),
    1,
  )[0]
  (x, y) = (rng.below(801) - 400, rng.below(801) - 400)
  way = [Point(tip.x - x, tip.y - y), Point(tip.x + x + rng.below(9) - 4, tip.y + y)]
  for share in 1..20 {
    expect_same_total(setting, way, with_extra_pegs(way, step => [step.point_at(share, 20)]))
  }
}
