// Who measures a hint's trail, and what they untick. A clue knows who really walked, so these go
// only by what the hint's words say, and by the notebook.
import ./clues { Clue }
import ./evening { Crossing, Evening }
import ./mentions { other_trail, ringed_trail }
import ./people { Person }
import ./supposing { Omission, Setting }

spec fn join_same_doors(a: Crossing, b: Crossing) -> Bool {
  (a.from == b.from and a.to == b.to) or (a.from == b.to and a.to == b.from)
}

// It's whoever the hint names, or else whoever has the ringed trail's doors in the notebook.
pub fn walker_for(clue: Clue, proposed: Evening) -> Person? {
  spec is_named = clue.cause is :shunned(_)
  spec rows = proposed.crossings
  claim if is_named { result == clue.crossing.walker }
  claim if not is_named and clue.crossing.from != clue.crossing.to {
    if result is some(who) {
      any row in rows { row.walker == who and join_same_doors(row, clue.crossing) }
    } else {
      every row in rows { not join_same_doors(row, clue.crossing) }
    }
  }

  ringed = ringed_trail(clue)
  ringed.walker else proposed.crossings.first_where(row => ringed.fits(row))?.walker
}

// The tick box of the bend's cause, if this setting has one.
pub fn box_for(clue: Clue, on_offer: Setting) -> Omission? {
  claim (result == some(Omission.van)) == (clue.cause is :van and on_offer.van is not none)
  claim if result is some(:trail(who)) {
    clue.earlier() is some(cause) and any it in on_offer.trails {
      it.crossing.walker == who and (cause.from == cause.to or join_same_doors(it.crossing, cause))
    }
  }

  other = other_trail(clue) else return on_offer.van.map(_ => Omission.van)
  trail = try on_offer.trails.first_where(it => other.fits(it.crossing))
  :trail(trail.crossing.walker)
}

// The two hints name the same doors and the same people, whoever really walked, and whichever way.
spec fn read_alike(a: Clue, b: Clue) -> Bool {
  join_same_doors(a.crossing, b.crossing) and match (a.cause, b.cause) {
    (:van, :van) => true
    (:joined(one), :joined(other)) => join_same_doors(one, other)
    (:shunned(one), :shunned(other)) =>
      join_same_doors(one, other) and a.crossing.walker == b.crossing.walker
    else => false
  }
}

pub proof fn checking_gives_nothing_away(a: Clue, b: Clue, proposed: Evening, on_offer: Setting) {
  require read_alike(a, b)
  claim walker_for(a, proposed) == walker_for(b, proposed)
  claim box_for(a, on_offer) == box_for(b, on_offer)
}
