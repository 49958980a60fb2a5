// The hint that's showing. It stays while the player changes their theory to suit it.
import ../rules/clues { Clue }
import ../rules/hints { hints_for }
import ./casebook

pub var showing: Clue? = none

// Asking again moves on to the next bend that would help.
pub fn ask() {
  useful = hints_for(casebook.tonight, casebook.notes.theory.evening())
  place = useful.find_where(clue => clue == @showing).map(it => (it + 1) % useful.size) else 0
  @showing = useful[place]

  number =
    casebook.tonight.clues.find(useful[place]) else panic("a hint is one of the night's clues")
  casebook.jot(notes => {
    if not notes.is_solved and not notes.hints.has(number) { notes.hints.push(number) }
  })
}

pub fn dismiss() { @showing = none }

task leave_behind {
  restart on casebook.number

  dismiss()
}
