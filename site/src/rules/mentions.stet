// What a hint's words say of its trails. A clue knows who really walked and which way, so whatever
// has to go by the words alone asks here.
import ./clues { Clue }
import ./evening { Crossing }
import ./people { Person }
import ./town { Shop }

// The doors are in a fixed order, so as not to tell which way the trail was walked. `walker` is
// none if the words don't say whose trail it is.
pub data Mention { first_door: Shop, second_door: Shop, walker: Person? }

pub fn Mention.new(crossing: Crossing, walker: Person?) -> Mention {
  (a, b) = (crossing.from, crossing.to)
  (first_door, second_door) = if Int(b) < Int(a) { (b, a) } else { (a, b) }
  Mention { first_door, second_door, walker }
}

// The trail that's ringed. Only a hint about a swerve says whose it is.
pub fn ringed_trail(clue: Clue) -> Mention {
  Mention(clue.crossing, if clue.cause is :shunned(_) { clue.crossing.walker } else { none })
}

// The trail that was joined or shunned. Pip shuns anyone's, so only Otto's swerve says whose it is.
pub fn other_trail(clue: Clue) -> Mention? {
  Mention(try clue.earlier(), if ringed_trail(clue).walker == :otto { Person.felix } else { none })
}

pub fn Mention.name(self) -> Text { "{@first_door.title}–{@second_door.title}" }

// Nothing in the snow tells one ordinary walker from another, so any of them fits as well.
pub fn Mention.fits(self, row: Crossing) -> Bool {
  row.uses_door(@first_door)
    and row.uses_door(@second_door)
    and (@walker.map(who => row.walker.walks_like(who)) else true)
}
