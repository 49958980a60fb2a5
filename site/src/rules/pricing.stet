// What the tape reads, for a whole way and for each of its legs.
import ./geometry { Leg, distance, legs_of, pace }
import ./ground { Ground, Mark, hop, in_paces }
import ./pegs { Peg, pegs_at, turns_among, way_of }
import ./supposing { Setting }

// Why a way can't be walked.
pub type Bar = fountain | kiosk | van | along_prints | turn_in_prints

pub type Price = barred(Bar) | paid(effort: Int, marks: List<Mark>)

pub fn Price.bar(self) -> Bar? {
  if self is :barred(bar) { bar } else { none }
}

pub fn Price.marks(self) -> List<Mark> {
  if self is :paid(_, marks) { marks } else { [] }
}

pub table Footing | words: Str {
  fresh           | "fresh"
  mixed           | "part trodden"
  trodden         | "trodden"
}

pub data Reading { leg: Leg, footing: Footing, price: Price }

pub data Measure { readings: List<Reading>, total: Price }

pub fn measure(setting: Setting, supposed: [Peg]) -> Measure {
  // Only Nobody has legs that are trodden by hand.
  pegs = if setting.walker is none { supposed.list() } else { pegs_at(way_of(supposed)) }
  underfoot = setting.ground_for(way_of(pegs))
  turns = turns_among(pegs, underfoot)

  var readings = List<Reading>()
  for i in 1..turns.size {
    readings.append(read_stretch(setting, underfoot, pegs[turns[i - 1]..turns[i] + 1]))
  }

  // Someone who stopped in shunned prints would get over them without paying for a hop.
  for i in 1..turns.size - 1 {
    if not underfoot.is_shunned(pegs[turns[i]].at) { continue }
    for edit reading in readings[turns[i] - 1..turns[i] + 1] {
      if reading.price.bar() is none { reading.price = :barred(:turn_in_prints) }
    }
  }

  Measure { readings, total: total_of(readings.map(reading => reading.price)) }
}

// Turning in prints is often just how a way comes to go along them, so it's the last reason given.
fn total_of(prices: [Price]) -> Price {
  bars = prices.filter_map(price => price.bar())
  if (bars.first_where(bar => bar != :turn_in_prints) else bars.first()) is some(bar) {
    return :barred(bar)
  }

  effort = prices.sum(price => if price is :paid(effort, _) { effort } else { 0 })
  :paid(effort, prices.flat_map(price => price.marks()))
}

// A straight stretch is one step to a walker. So it's priced as one, and shared among its legs.
fn read_stretch(setting: Setting, found: Ground, stretch: [Peg]) -> List<Reading> {
  step = Leg(stretch[0].at, stretch[stretch.size - 1].at)
  is_supposed = stretch[1].is_trodden
  underfoot = if is_supposed { Ground { ..found, trodden: [step] } } else { found }
  legs = legs_of(way_of(stretch))
  bars = bars_along(setting, underfoot, step, legs)
  marks = underfoot.marks(step)

  List.filled_by(legs.size, i => {
    (start, stop) = (distance(step.from, legs[i].from), distance(step.from, legs[i].to))
    fresh = underfoot.fresh_until(step, stop) - underfoot.fresh_until(step, start)
    own = marks.filter(mark => leg_with(mark, legs) == i)
    Reading {
      leg: legs[i],
      footing: if is_supposed { :trodden } else { footing_of(fresh, stop - start) },
      price: if bars[i] is some(bar) {
        :barred(bar)
      } else {
        :paid(stop - start + fresh + own.size * hop, own)
      },
    }
  })
}

// This is the first leg that gets as far as the mark.
fn leg_with(mark: Mark, legs: [Leg]) -> Int {
  start = legs[0].from
  legs[..legs.size - 1].count(leg => distance(start, leg.to) < distance(start, mark.at))
}

// A tenth of a pace can be left over from rounding.
fn footing_of(fresh: Int, length: Int) -> Footing {
  if fresh <= pace / 10 and fresh < length { return :trodden }
  if length - fresh <= pace / 10 { :fresh } else { :mixed }
}

// If the step is barred, the legs that are to blame give the reason, or else they all do.
fn bars_along(setting: Setting, underfoot: Ground, step: Leg, legs: [Leg]) -> List<Bar?> {
  whole = bar_to(step, setting, underfoot)
  singly = legs.map(leg => bar_to(leg, setting, underfoot))
  if whole is not none and singly.any(bar => bar is not none) {
    singly
  } else {
    legs.map(_ => whole)
  }
}

fn bar_to(step: Leg, setting: Setting, underfoot: Ground) -> Bar? {
  claim (result is not none) == underfoot.bars(step)

  if not underfoot.bars(step) { return none }
  match setting.square.fixtures.first_where(fixture => fixture.obstacle().blocks(step)) {
    some(:fountain(_)) => :fountain
    some(:kiosk(_)) => :kiosk
    none if setting.van is some(van) and van.obstacle().blocks(step) => :van
    none => :along_prints
  }
}

// `first` and `second` say which way is easier.
pub type Comparison = first | second | tie | only_first | only_second | neither

// Two ways tie if their figures match, even if one is a hair easier.
pub table compare(first: Price, second: Price) -> Comparison {
  :barred(_)  | :barred(_)  => :neither
  _           | :barred(_)  => :only_first
  :barred(_)  | _           => :only_second
  :paid(a, _) | :paid(b, _) => if in_paces(a) == in_paces(b) { :tie } else if a < b { :first } else { :second }
}
