// Who measures a hint's trail, and what they untick. A clue knows who really walked, so these go
// only by what the hint's words say, and by the notebook.
import ./clues { Clue }
import ./evening { Evening }
import ./people { Person }
import ./supposing { Omission, Setting }

// Only a hint about a swerve says whose trail it is.
pub fn walker_for(clue: Clue, proposed: Evening) -> Person? {
  if clue.cause is :shunned(_) { return clue.crossing.walker }
  proposed.crossings.first_where(it => it.has_doors_of(clue.crossing))?.walker
}

// The tick box of the bend's cause, if this setting has one.
pub fn box_for(clue: Clue, on_offer: Setting) -> Omission? {
  other = clue.earlier() else return on_offer.van.map(_ => Omission.van)
  names_felix = clue.cause is :shunned(_) and clue.crossing.walker == :otto
  trail = try on_offer.trails.first_where(
    it => it.crossing.has_doors_of(other) and (it.crossing.walker == :felix or not names_felix)
  )

  :trail(trail.crossing.walker)
}
