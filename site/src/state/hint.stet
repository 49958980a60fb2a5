// The hint that's showing. It stays while the player changes their theory to suit it.
import ../rules/clues { Clue }
import ../rules/hints { hints_for }
import ./casebook

var chosen: Clue? = none

pub live showing = casebook.tonight.clues.first_where(clue => clue == @chosen)

// Asking again moves on to the next bend that would help.
pub fn ask() {
  useful = hints_for(casebook.tonight, casebook.notes.theory.evening())
  place = useful.find_where(clue => clue == @showing).map(it => (it + 1) % useful.size) else 0
  @chosen = useful[place]

  number =
    casebook.tonight.clues.find(useful[place]) else panic("a hint is one of the night's clues")
  casebook.jot(notes => {
    if not notes.is_solved and not notes.hints.has(number) { notes.hints.push(number) }
  })
}

pub fn dismiss() { @chosen = none }
