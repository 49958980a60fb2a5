// Walks the theory out, one person after another.
import ../rules/geometry { pace }
import ../rules/theory { Theory }
import ../rules/verdict { Replay, judge }
import ./casebook

const stride = pace * 3 / 4

pub var showing: Replay? = none

// The night and the theory that were last walked out.
var walked: (Int, Theory)? = none
live is_current = @walked == (casebook.number, casebook.notes.theory)

// How far the replay has got, along all of its trails laid end to end.
pub var reached = 0

live full_length = @showing.map(it => it.trails.sum(trail => trail.length())) else 0
pub live is_walking = @reached < @full_length
pub live outcome = if @is_walking { none } else { @showing?.verdict }

pub action walk_out() {
  restart if running

  judged = judge(casebook.tonight, casebook.notes.theory)
  is_repeat = @showing is not none and @is_current
  if judged.verdict != :solved and not is_repeat and not casebook.notes.is_solved {
    casebook.jot(notes => notes.false_starts += 1)
  }

  @showing = judged
  @walked = (casebook.number, casebook.notes.theory)
  @reached = 0
  if Window.matches_media("(prefers-reduced-motion: reduce)") { skip_to_end() }
  while @is_walking {
    await sleep(25ms)
    @reached += stride
  }

  if @outcome == :solved { casebook.jot(notes => notes.is_solved = true) }
}

pub fn skip_to_end() { @reached = @full_length }

pub fn clear() {
  walk_out.stop()
  @showing = none
}

// Footprints never outlast the theory that made them, even if another tab changes it. By the time
// that this hears of a change, the new theory may already be walking.
task sweep_up {
  restart on casebook.number, casebook.notes.theory

  if not @is_current { clear() }
}
