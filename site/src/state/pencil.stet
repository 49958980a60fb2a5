// Whose doors a click on the picture sets.
import ../rules/people { Person }
import ../rules/theory { End }
import ../rules/town { Shop }
import ./casebook
import ./tape

var picked: Person? = none

// Unless someone has been picked, it's the first person who still lacks a door.
pub live subject = casebook.notes.theory.guesses.first_where(guess => guess.walker == @picked)
  else casebook.notes.theory.unfinished().first()

pub fn pick(walker: Person) {
  tape.put_away()
  @picked = walker
}

pub fn point_at_door(shop: Shop) {
  walker = @subject?.walker else return
  casebook.jot(notes => notes.theory.point_at_door(walker, shop))
  move_on_from(walker)
}

pub fn set_door(walker: Person, end: End, shop: Shop?) {
  casebook.jot(notes => notes.theory.set_door(walker, end, shop))
  move_on_from(walker)
}

// If they stayed picked once they had both doors, the next click would start their walk over.
fn move_on_from(walker: Person) {
  is_finished = not casebook.notes.theory.unfinished().any(guess => guess.walker == walker)
  if is_finished and @picked == walker { @picked = none }
}

task put_down {
  restart on casebook.number

  @picked = none
}
