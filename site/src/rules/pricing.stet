// What the tape reads. Each straight stretch is priced once, as it would be walked. The total adds
// those prices up, and the labels share each one among its legs.
import ./efforts { effort_for, in_paces }
import ./geometry { Leg, Point, distance, legs_of, pace }
import ./ground { Ground, Mark }
import ./pegs { Peg, pegs_at, way_of }
import ./stretches { TapeStretch, join_up, stretches_of }
import ./supposing { Setting }
import ./walkable { as_walked, efforts_add_up, is_walkable, may_turn_at, walks_join }

// Why a way can't be walked.
pub type Bar = fountain | kiosk | van | along_prints | turn_in_prints | turn_at_wall

pub type Price = barred(Bar) | paid(effort: Int, marks: List<Mark>)

pub fn Price.marks(self) -> List<Mark> {
  if self is :paid(_, marks) { marks } else { [] }
}

pub table Footing | words: Str {
  fresh           | "fresh"
  mixed           | "part trodden"
  trodden         | "trodden"
}

pub data Reading { leg: Leg, footing: Footing, price: Price }

pub data Measure { readings: List<Reading>, total: Price }

pub fn measure(setting: Setting, supposed: [Peg]) -> Measure {
  // For a person, it's the sum that the replay's search goes by, over the places where they'd turn.
  spec found = setting.ground_for(way_of(supposed))
  spec way = as_walked(stretches_of(pegs_at(way_of(supposed)), found))
  claim setting.walker is none or (result.total is :paid(_, _)) == is_walkable(way, found, true)
  claim if setting.walker is not none and result.total is :paid(effort, _) {
    effort == found.whole_effort(way)
  }

  // Only Nobody has legs that are trodden by hand.
  pegs = if setting.walker is none { supposed.list() } else { pegs_at(way_of(supposed)) }
  underfoot = setting.ground_for(way_of(supposed))
  measure_stretches(setting, underfoot, stretches_of(pegs, underfoot))
}

fn measure_stretches(setting: Setting, underfoot: Ground, parts: [TapeStretch]) -> Measure {
  proved require join_up(parts)
  claim (result.total is :paid(_, _))
    == is_walkable(as_walked(parts), underfoot, underfoot.minds_walls)
  claim if result.total is :paid(effort, _)
      and every part in parts { not part.is_supposed_trodden } {
    effort == underfoot.whole_effort(as_walked(parts))
  }

  var whole = Measure { readings: [], total: :paid(0, []) }
  for i, part in parts {
    invariant (whole.total is :paid(_, _))
      == is_walkable(as_walked(parts[..i]), underfoot, underfoot.minds_walls)
    invariant if whole.total is :paid(effort, _)
        and every it in parts { not it.is_supposed_trodden } {
      effort == underfoot.whole_effort(as_walked(parts[..i]))
    }

    proof if i > 0 {
      efforts_add_up(as_walked(parts[..i]), part.way, underfoot)
      walks_join(as_walked(parts[..i]), part.way, underfoot, underfoot.minds_walls)
    }

    turn = if i == 0 { none } else { bar_to_turn(underfoot, part.way[0]) }
    whole.go_on(turn, measure_stretch(setting, underfoot, part))
  }

  whole
}

fn bar_to_turn(underfoot: Ground, place: Point) -> Bar? {
  claim (result is none) == may_turn_at(place, underfoot, underfoot.minds_walls)

  if underfoot.allows_turn_at(place) { return none }
  if underfoot.is_shunned(place) { :turn_in_prints } else { :turn_at_wall }
}

// Adds the next stretch. If the turn onto it is barred, so are the total and the legs on each side.
fn Measure.go_on(edit self, turn: Bar?, next: Measure) {
  claim (@total is :paid(_, _))
    == (old @total is :paid(_, _) and turn is none and next.total is :paid(_, _))
  claim if @total is :paid(sum, _) and old @total is :paid(a, _) and next.total is :paid(b, _) {
    sum == a + b
  }

  joint = @readings.size
  @readings.extend(next.readings)
  @total = added(@total, next.total)

  bar = turn else return
  @total = added(@total, :barred(bar))
  for edit reading in @readings[joint - 1..joint + 1] {
    if reading.price is :paid(_, _) { reading.price = :barred(bar) }
  }
}

// If there are two reasons of the same rank, the earlier is given.
table added(take earlier: Price, later: Price) -> Price {
  :paid(a, marks) | :paid(b, more) => :paid(a + b, marks + more)
  :barred(a)      | :barred(b)     => :barred(if rank(b) < rank(a) { b } else { a })
  :barred(bar)    | _              => :barred(bar)
  _               | :barred(bar)   => :barred(bar)
}

// Turning in prints is often just how a way comes to go along them, so that reason comes second.
table rank(bar: Bar) -> Int {
  :fountain or :kiosk or :van or :along_prints => 1
  :turn_in_prints                              => 2
  :turn_at_wall                                => 3
}

fn measure_stretch(setting: Setting, found: Ground, stretch: TapeStretch) -> Measure {
  proved require stretch.way.size >= 2
  claim (result.total is :paid(_, _)) == is_walkable(stretch.way, found, found.minds_walls)
  claim if result.total is :paid(effort, _) and not stretch.is_supposed_trodden {
    effort == found.whole_effort(stretch.way)
  }

  steps = legs_of(stretch.way)
  underfoot = if stretch.is_supposed_trodden { Ground { ..found, trodden: steps } } else { found }
  bar = bar_along(stretch.way, setting, found)
  marks = steps.flat_map(step => underfoot.marks(step))
  Measure {
    total: if bar is some(reason) {
      :barred(reason)
    } else {
      :paid(underfoot.effort_of(stretch.way), marks)
    },
    readings: share_out(stretch, underfoot, marks, blame(bar, stretch.legs, setting, underfoot)),
  }
}

// Why a stretch can't be walked, if it can't.
fn bar_along(way: [Point], setting: Setting, underfoot: Ground) -> Bar? {
  proved require way.size >= 2
  claim (result is none) == is_walkable(way, underfoot, underfoot.minds_walls)

  if legs_of(way).first_where(step => underfoot.bars(step)) is some(step) {
    return bar_to(step, setting)
  }

  way[1..way.size - 1].filter_map(bend => bar_to_turn(underfoot, bend)).first()
}

// Each leg gets the part of the stretch's way that's beside it, and the marks on that part.
fn share_out(
  stretch: TapeStretch,
  underfoot: Ground,
  marks: [Mark],
  bars: [Bar?],
) -> List<Reading> {
  (legs, steps) = (stretch.legs, legs_of(stretch.way))
  reaches =
    legs.map(leg => Int(distance(legs[0].from, leg.from))) + [steps.sum(it => Int(it.length()))]

  List.filled_by(legs.size, i => {
    (start, stop) = (reaches[i], reaches[i + 1])
    fresh = underfoot.fresh_until(steps, stop) - underfoot.fresh_until(steps, start)
    own = marks.filter(mark => leg_with(mark, legs) == i)
    Reading {
      leg: legs[i],
      footing: if stretch.is_supposed_trodden { :trodden } else { footing_of(fresh, stop - start) },
      price: if bars[i] is some(bar) {
        :barred(bar)
      } else {
        :paid(effort_for(stop - start, fresh, own.size), own)
      },
    }
  })
}

// This is the first leg that gets as far as the mark.
fn leg_with(mark: Mark, legs: [Leg]) -> Int {
  start = legs[0].from
  legs[..legs.size - 1].count(leg => distance(start, leg.to) < distance(start, mark.at))
}

// A tenth of a pace can be left over from rounding.
fn footing_of(fresh: Int, length: Int) -> Footing {
  if fresh <= pace / 10 and fresh < length { return :trodden }
  if length - fresh <= pace / 10 { :fresh } else { :mixed }
}

// If a stretch is barred, the legs that are to blame give their reasons, or else they all do.
fn blame(bar: Bar?, legs: [Leg], setting: Setting, underfoot: Ground) -> List<Bar?> {
  if bar is none or not legs.any(leg => underfoot.bars(leg)) { return legs.map(_ => bar) }
  legs.map(leg => if underfoot.bars(leg) { some(bar_to(leg, setting)) } else { none })
}

// The step has to be one that's barred.
fn bar_to(step: Leg, setting: Setting) -> Bar {
  match setting.square.fixtures.first_where(fixture => fixture.obstacle().blocks(step)) {
    some(:fountain(_)) => :fountain
    some(:kiosk(_)) => :kiosk
    none if setting.van is some(van) and van.obstacle().blocks(step) => :van
    none => :along_prints
  }
}

// `first` and `second` say which way is easier.
pub type Comparison = first | second | tie | only_first | only_second | neither

// Two ways tie if their figures match, even if one is a hair easier.
pub table compare(first: Price, second: Price) -> Comparison {
  :barred(_)  | :barred(_)  => :neither
  _           | :barred(_)  => :only_first
  :barred(_)  | _           => :only_second
  :paid(a, _) | :paid(b, _) => if in_paces(a) == in_paces(b) { :tie } else if a < b { :first } else { :second }
}
