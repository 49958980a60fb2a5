// What the tape reads. Each straight stretch is priced once, as it would be walked. The total adds
// those prices up, and the labels share each one among its legs.
import ./efforts { effort_for, in_paces }
import ./geometry { Leg, Point, distance, legs_of, pace }
import ./ground { Ground, Mark }
import ./pegs { Peg, pegs_at, way_of }
import ./stretches { TapeStretch, stretches_of }
import ./supposing { Setting }

// Why a way can't be walked.
pub type Bar = fountain | kiosk | van | along_prints | turn_in_prints | turn_at_wall

pub type Price = barred(Bar) | paid(effort: Int, marks: List<Mark>)

pub fn Price.marks(self) -> List<Mark> {
  if self is :paid(_, marks) { marks } else { [] }
}

pub table Footing | words: Str {
  fresh           | "fresh"
  mixed           | "part trodden"
  trodden         | "trodden"
}

pub data Reading { leg: Leg, footing: Footing, price: Price }

pub data Measure { readings: List<Reading>, total: Price }

spec fn is_against_a_wall_off_trails(place: Point, underfoot: Ground) -> Bool {
  (place.x <= 0 or place.x >= 4400 or place.y <= 0 or place.y >= 2800)
    and every trail in underfoot.trodden { not trail.holds(place) }
}

spec fn is_walkable(way: [Point], underfoot: Ground) -> Bool {
  (every i in 1..way.size { not underfoot.bars(Leg(way[i - 1], way[i])) })
    and every i in 1..way.size - 1 {
      not underfoot.is_shunned(way[i]) and not is_against_a_wall_off_trails(way[i], underfoot)
    }
}

// The stretches' ways, laid end to end.
spec fn as_walked(parts: [TapeStretch]) -> [Point] {
  last = parts.last() else return []
  if parts.size == 1 or last.way.is_empty() { return last.way }
  as_walked(parts[..parts.size - 1]) + last.way[1..]
}

pub fn measure(setting: Setting, supposed: [Peg]) -> Measure {
  // For a person, it's the sum that the replay's search goes by, over the places where they'd turn.
  spec found = setting.ground_for(way_of(supposed))
  spec way = as_walked(stretches_of(pegs_at(way_of(supposed)), found))
  claim setting.walker is none or (result.total is :paid(_, _)) == is_walkable(way, found)
  claim if setting.walker is not none and result.total is :paid(effort, _) {
    effort == found.whole_effort(way)
  }

  // Only Nobody has legs that are trodden by hand.
  pegs = if setting.walker is none { supposed.list() } else { pegs_at(way_of(supposed)) }
  underfoot = setting.ground_for(way_of(supposed))
  var whole = Measure { readings: [], total: :paid(0, []) }
  for i, stretch in stretches_of(pegs, underfoot) {
    turn = if i == 0 { none } else { bar_to_turn(underfoot, stretch.way[0]) }
    whole.go_on(turn, measure_stretch(setting, underfoot, stretch))
  }

  whole
}

fn bar_to_turn(underfoot: Ground, place: Point) -> Bar? {
  if underfoot.allows_turn_at(place) { return none }
  if underfoot.is_shunned(place) { :turn_in_prints } else { :turn_at_wall }
}

// Adds the next stretch. If the turn onto it is barred, so are the total and the legs on each side.
fn Measure.go_on(edit self, turn: Bar?, next: Measure) {
  joint = @readings.size
  @readings.extend(next.readings)
  @total = added(@total, next.total)

  bar = turn else return
  @total = added(@total, :barred(bar))
  for edit reading in @readings[joint - 1..joint + 1] {
    if reading.price is :paid(_, _) { reading.price = :barred(bar) }
  }
}

// If there are two reasons of the same rank, the earlier is given.
table added(take earlier: Price, later: Price) -> Price {
  :paid(a, marks) | :paid(b, more) => :paid(a + b, marks + more)
  :barred(a)      | :barred(b)     => :barred(if rank(b) < rank(a) { b } else { a })
  :barred(bar)    | _              => :barred(bar)
  _               | :barred(bar)   => :barred(bar)
}

// Turning in prints is often just how a way comes to go along them, so that reason comes second.
table rank(bar: Bar) -> Int {
  :fountain or :kiosk or :van or :along_prints => 1
  :turn_in_prints                              => 2
  :turn_at_wall                                => 3
}

fn measure_stretch(setting: Setting, found: Ground, stretch: TapeStretch) -> Measure {
  steps = legs_of(stretch.way)
  underfoot = if stretch.is_supposed_trodden { Ground { ..found, trodden: steps } } else { found }
  bar = steps.first_where(step => underfoot.bars(step)).map(step => bar_to(step, setting))
  marks = steps.flat_map(step => underfoot.marks(step))
  Measure {
    total: if bar is some(reason) {
      :barred(reason)
    } else {
      :paid(underfoot.effort_of(stretch.way), marks)
    },
    readings: share_out(stretch, underfoot, marks, blame(bar, stretch.legs, setting, underfoot)),
  }
}

// Each leg gets the part of the stretch's way that's beside it, and the marks on that part.
fn share_out(
  stretch: TapeStretch,
  underfoot: Ground,
  marks: [Mark],
  bars: [Bar?],
) -> List<Reading> {
  (legs, steps) = (stretch.legs, legs_of(stretch.way))
  reaches =
    legs.map(leg => Int(distance(legs[0].from, leg.from))) + [steps.sum(it => Int(it.length()))]

  List.filled_by(legs.size, i => {
    (start, stop) = (reaches[i], reaches[i + 1])
    fresh = underfoot.fresh_until(steps, stop) - underfoot.fresh_until(steps, start)
    own = marks.filter(mark => leg_with(mark, legs) == i)
    Reading {
      leg: legs[i],
      footing: if stretch.is_supposed_trodden { :trodden } else { footing_of(fresh, stop - start) },
      price: if bars[i] is some(bar) {
        :barred(bar)
      } else {
        :paid(effort_for(stop - start, fresh, own.size), own)
      },
    }
  })
}

// This is the first leg that gets as far as the mark.
fn leg_with(mark: Mark, legs: [Leg]) -> Int {
  start = legs[0].from
  legs[..legs.size - 1].count(leg => distance(start, leg.to) < distance(start, mark.at))
}

// A tenth of a pace can be left over from rounding.
fn footing_of(fresh: Int, length: Int) -> Footing {
  if fresh <= pace / 10 and fresh < length { return :trodden }
  if length - fresh <= pace / 10 { :fresh } else { :mixed }
}

// If a stretch is barred, the legs that are to blame give their reasons, or else they all give its.
fn blame(bar: Bar?, legs: [Leg], setting: Setting, underfoot: Ground) -> List<Bar?> {
  if bar is none or not legs.any(leg => underfoot.bars(leg)) { return legs.map(_ => bar) }
  legs.map(leg => if underfoot.bars(leg) { some(bar_to(leg, setting)) } else { none })
}

// The step has to be one that's barred.
fn bar_to(step: Leg, setting: Setting) -> Bar {
  match setting.square.fixtures.first_where(fixture => fixture.obstacle().blocks(step)) {
    some(:fountain(_)) => :fountain
    some(:kiosk(_)) => :kiosk
    none if setting.van is some(van) and van.obstacle().blocks(step) => :van
    none => :along_prints
  }
}

// `first` and `second` say which way is easier.
pub type Comparison = first | second | tie | only_first | only_second | neither

// Two ways tie if their figures match, even if one is a hair easier.
pub table compare(first: Price, second: Price) -> Comparison {
  :barred(_)  | :barred(_)  => :neither
  _           | :barred(_)  => :only_first
  :barred(_)  | _           => :only_second
  :paid(a, _) | :paid(b, _) => if in_paces(a) == in_paces(b) { :tie } else if a < b { :first } else { :second }
}
