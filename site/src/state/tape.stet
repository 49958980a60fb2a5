// The tape measure: its pegs, and who it measures as. It's all forgotten when it's put away.
import ../rules/checking { box_for, walker_for }
import ../rules/clues { Clue }
import ../rules/evening { obstacles_on }
import ../rules/geometry { Point }
import ../rules/peg_placement { corners_on, nudged }
import ../rules/pegs { Peg, pegs_at, straight_between, way_of, without_direction }
import ../rules/people { Person }
import ../rules/pricing { measure }
import ../rules/supposing { Omission, Setting }
import ./casebook

pub var is_out = false
pub var pegs: List<Peg> = []
pub var kept: List<Peg>? = none
pub var walker: Person? = none
pub var unticked: List<Omission> = []

// The hint that the tape was laid out to check.
var checking: Clue? = none

// Laying trails is slow, so it's done again only when one of these changes, and not for each peg.
live square = casebook.tonight.evidence.square
live theory = casebook.notes.theory
pub live on_offer = Setting(@square, @theory, @walker)

pub live setting = @on_offer.without(@unticked)
pub live to_untick = if @checking is some(clue) { box_for(clue, @on_offer) } else { none }

// Until another way is begun, the outlines are those of the one that's kept.
pub live underfoot = @setting.ground_for(way_of(if @pegs.is_empty() { @rival_pegs } else { @pegs }))

// An unticked van is still drawn, so its corners can still be pegged.
pub live corners =
  corners_on(obstacles_on(@square, @on_offer.van), @underfoot.outline_middles, @setting.trails)

pub live measured = measure(@setting, @pegs)

// The way that the tape's is compared with.
pub live rival_pegs = @kept else straight_between(@pegs)
pub live rival = measure(@setting, @rival_pegs)

pub fn take_out() { @is_out = true }

pub fn put_away() {
  @is_out = false
  @walker = none
  @unticked.clear()
  wind_in()
}

pub fn wind_in() {
  @pegs.clear()
  @kept = none
  @checking = none
}

// The tape is away while a hint's words are showing, so everything starts ticked.
pub fn lay_along(clue: Clue) {
  take_out()
  keep_dashed_way(clue.shortcut)
  @pegs = pegs_at(without_direction(clue.way))
  @walker = walker_for(clue, @theory.evening())
  @checking = clue
}

pub fn keep_this_way() { @kept = replace(edit @pegs, []) }

pub fn keep_dashed_way(way: [Point]) { @kept = pegs_at(without_direction(way)) }

pub fn measure_as(who: Person?) { @walker = who }

pub fn tick(thing: Omission, is_ticked: Bool) {
  @unticked.retain(other => other != thing)
  if not is_ticked { @unticked.push(thing) }
}

// Pressing the newest peg again pulls it out.
pub fn peg(at: Point) {
  if @pegs.last()?.at == at { _ = @pegs.pop() } else { @pegs.push(Peg { at }) }
}

pub fn nudge(across: Int, down: Int) {
  edit newest = @pegs[@pegs.size - 1]
  newest.at = nudged(newest.at, across, down)
}

pub fn toggle_trodden(leg: Size) { @pegs[leg + 1].is_trodden = not @pegs[leg + 1].is_trodden }

task leave_behind {
  restart on casebook.number

  put_away()
}
