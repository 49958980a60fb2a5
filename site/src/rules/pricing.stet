// What the tape reads, for a whole way and for each of its legs.
import ./efforts { in_paces, upset_effort }
import ./geometry { Leg, Point, distance, is_on, legs_of, pace }
import ./ground { Ground, Mark }
import ./pegs { Peg, pegs_at, turns_among, way_of }
import ./slight_bends { with_slight_bends }
import ./supposing { Setting }
import ./turning_places { Places, places_between }

// Why a way can't be walked.
pub type Bar = fountain | kiosk | van | along_prints | turn_in_prints | turn_at_wall

pub type Price = barred(Bar) | paid(effort: Int, marks: List<Mark>)

pub fn Price.marks(self) -> List<Mark> {
  if self is :paid(_, marks) { marks } else { [] }
}

pub table Footing | words: Str {
  fresh           | "fresh"
  mixed           | "part trodden"
  trodden         | "trodden"
}

pub data Reading { leg: Leg, footing: Footing, price: Price }

pub data Measure { readings: List<Reading>, total: Price }

spec fn is_against_a_wall_off_trails(place: Point, underfoot: Ground) -> Bool {
  (place.x <= 0 or place.x >= 4400 or place.y <= 0 or place.y >= 2800)
    and every trail in underfoot.trodden { not trail.holds(place) }
}

spec fn is_walkable(way: [Point], underfoot: Ground, is_person: Bool) -> Bool {
  (every step in legs_of(way) { not underfoot.bars(step) }) and every i in 1..way.size - 1 {
    not underfoot.is_shunned(way[i])
      and not (is_person and is_against_a_wall_off_trails(way[i], underfoot))
  }
}

pub fn measure(setting: Setting, supposed: [Peg]) -> Measure {
  // For a person, it's the sum that the replay's search goes by, over the places where they'd turn.
  spec plain = pegs_at(way_of(supposed))
  spec found = setting.ground_for(way_of(supposed))
  spec known = places_for(plain, found)
  spec way =
    way_of(as_walked(turns_among(plain, found, known).map(turn => plain[turn]), found, known))
  claim setting.walker is none or (result.total is :paid(_, _)) == is_walkable(way, found, true)
  claim if setting.walker is not none and result.total is :paid(effort, _) {
    effort == found.whole_effort(way)
  }

  // Only Nobody has legs that are trodden by hand.
  pegs = if setting.walker is none { supposed.list() } else { pegs_at(way_of(supposed)) }
  underfoot = setting.ground_for(way_of(supposed))
  places = places_for(pegs, underfoot)
  turns = turns_among(pegs, underfoot, places)
  walked = as_walked(turns.map(turn => pegs[turn]), underfoot, places)
  Measure {
    readings: read_legs(setting, underfoot, places, pegs, turns),
    total: total_of(setting, underfoot, walked),
  }
}

// Where the replay would let someone turn, on their way between the tape's ends.
fn places_for(pegs: [Peg], underfoot: Ground) -> Places {
  if pegs.size < 2 { return Places {} }
  places_between(underfoot, Leg(pegs[0].at, pegs[pegs.size - 1].at).undirected())
}

spec fn is_on_the_way(pegs: [Peg], point: Point) -> Bool {
  (any peg in pegs { peg.at == point })
    or any i in 1..pegs.size { is_on(Leg(pegs[i - 1].at, pegs[i].at), point) }
}

// The slightest bends are the walker's own to make. So none is lost along with a spare peg, and a
// spare peg can't add one.
fn as_walked(turns: [Peg], underfoot: Ground, places: Places) -> List<Peg> {
  claim result.first() == turns.first() and result.last() == turns.last()
  claim every peg in turns { result.has(peg) }
  claim every peg in result { is_on_the_way(turns, peg.at) }
  claim if every peg in turns { not peg.is_trodden } {
    every peg in result { not peg.is_trodden }
  }

  var walked: List<Peg> = [turns.first() else return []]
  for i in 1..turns.size {
    invariant every peg in walked { is_on_the_way(turns, peg.at) }

    way = with_slight_bends(underfoot, Leg(turns[i - 1].at, turns[i].at), places)
    prove every point in way { is_on_the_way(turns, point) }
    walked.append(way[1..way.size - 1].map(at => Peg { ..turns[i], at }))
    walked.push(turns[i])
  }

  walked
}

fn total_of(setting: Setting, underfoot: Ground, turns: [Peg]) -> Price {
  claim (result is :paid(_, _)) == is_walkable(way_of(turns), underfoot, underfoot.minds_walls)
  claim if result is :paid(effort, _) and every peg in turns { not peg.is_trodden } {
    effort == underfoot.whole_effort(way_of(turns))
  }

  way = way_of(turns)
  steps = legs_of(way)
  if steps.first_where(step => underfoot.bars(step)) is some(step) {
    return :barred(bar_to(step, setting))
  }

  // Turning in prints is often just how a way comes to go along them, so this reason comes second.
  if way.size > 2 {
    bends = way[1..way.size - 1]
    if bends.any(place => underfoot.is_shunned(place)) { return :barred(:turn_in_prints) }
    if bends.any(place => not underfoot.allows_turn_at(place)) { return :barred(:turn_at_wall) }
  }

  saved = List.filled_by(steps.size, i => if turns[i + 1].is_trodden {
    Int(steps[i].length())
  } else {
    0
  })

  :paid(underfoot.effort_of(way) - saved.sum(), steps.flat_map(step => underfoot.marks(step)))
}

fn read_legs(
  setting: Setting,
  underfoot: Ground,
  places: Places,
  pegs: [Peg],
  turns: [Int],
) -> List<Reading> {
  var readings = List<Reading>()
  for i in 1..turns.size {
    readings.append(read_stretch(setting, underfoot, places, pegs[turns[i - 1]..turns[i] + 1]))
  }

  for i in 1..turns.size - 1 {
    place = pegs[turns[i]].at
    if underfoot.allows_turn_at(place) { continue }
    bar: Bar = if underfoot.is_shunned(place) { :turn_in_prints } else { :turn_at_wall }
    for edit reading in readings[turns[i] - 1..turns[i] + 1] {
      if reading.price is :paid(_, _) { reading.price = :barred(bar) }
    }
  }

  readings
}

// A straight stretch is priced as a whole, as it would be walked, and shared among its legs.
fn read_stretch(setting: Setting, found: Ground, places: Places, stretch: [Peg]) -> List<Reading> {
  step = Leg(stretch[0].at, stretch[stretch.size - 1].at)
  walked = legs_of(with_slight_bends(found, step, places))
  is_supposed = stretch[1].is_trodden
  underfoot = if is_supposed { Ground { ..found, trodden: walked } } else { found }
  legs = legs_of(way_of(stretch))
  bars = bars_along(setting, underfoot, walked, legs)
  marks = walked.flat_map(part => underfoot.marks(part))
  reaches =
    legs.map(leg => Int(distance(step.from, leg.from))) + [walked.sum(it => Int(it.length()))]

  List.filled_by(legs.size, i => {
    (start, stop) = (reaches[i], reaches[i + 1])
    fresh = underfoot.fresh_until(walked, stop) - underfoot.fresh_until(walked, start)
    own = marks.filter(mark => leg_with(mark, legs) == i)
    Reading {
      leg: legs[i],
      footing: if is_supposed { :trodden } else { footing_of(fresh, stop - start) },
      price: if bars[i] is some(bar) {
        :barred(bar)
      } else {
        :paid(stop - start + fresh + own.size * upset_effort, own)
      },
    }
  })
}

// This is the first leg that gets as far as the mark.
fn leg_with(mark: Mark, legs: [Leg]) -> Int {
  start = legs[0].from
  legs[..legs.size - 1].count(leg => distance(start, leg.to) < distance(start, mark.at))
}

// A tenth of a pace can be left over from rounding.
fn footing_of(fresh: Int, length: Int) -> Footing {
  if fresh <= pace / 10 and fresh < length { return :trodden }
  if length - fresh <= pace / 10 { :fresh } else { :mixed }
}

// If a step is barred, the legs that are to blame give the reason, or else they all do.
fn bars_along(setting: Setting, underfoot: Ground, steps: [Leg], legs: [Leg]) -> List<Bar?> {
  step = steps.first_where(it => underfoot.bars(it)) else return legs.map(_ => none)
  if not legs.any(leg => underfoot.bars(leg)) { return legs.map(_ => some(bar_to(step, setting))) }
  legs.map(leg => if underfoot.bars(leg) { some(bar_to(leg, setting)) } else { none })
}

// The step has to be one that's barred.
fn bar_to(step: Leg, setting: Setting) -> Bar {
  match setting.square.fixtures.first_where(fixture => fixture.obstacle().blocks(step)) {
    some(:fountain(_)) => :fountain
    some(:kiosk(_)) => :kiosk
    none if setting.van is some(van) and van.obstacle().blocks(step) => :van
    none => :along_prints
  }
}

// `first` and `second` say which way is easier.
pub type Comparison = first | second | tie | only_first | only_second | neither

// Two ways tie if their figures match, even if one is a hair easier.
pub table compare(first: Price, second: Price) -> Comparison {
  :barred(_)  | :barred(_)  => :neither
  _           | :barred(_)  => :only_first
  :barred(_)  | _           => :only_second
  :paid(a, _) | :paid(b, _) => if in_paces(a) == in_paces(b) { :tie } else if a < b { :first } else { :second }
}
