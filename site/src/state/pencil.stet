// Whose doors a click on the picture sets.
import ../rules/people { Person }
import ../rules/town { Shop }
import ./casebook
import ./tape

var picked: Person? = none

// Unless someone has been picked, it's the first person who still lacks a door.
pub live subject = casebook.notes.theory.guesses.first_where(guess => guess.walker == @picked)
  else casebook.notes.theory.unfinished().first()

pub fn pick(walker: Person) {
  tape.put_away()
  @picked = walker
}

pub fn point_at_door(shop: Shop) {
  walker = @subject?.walker else return
  casebook.jot(notes => notes.theory.point_at_door(walker, shop))
  if not casebook.notes.theory.unfinished().any(guess => guess.walker == walker) { @picked = none }
}

task put_down {
  restart on casebook.number

  @picked = none
}
