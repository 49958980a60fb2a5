import ../rules/pricing { compare }
import ../rules/tape_words { account_of, ruling }
import ../state/tape

pub view TapeText() {
  live rival = if tape.kept is none { "straight" } else { "kept" }

  if tape.pegs.size >= 2 {
    <p class="lead">{ruling(compare(tape.measured.total, tape.rival.total), @rival)}</p>
    <p class="way own">"Tape: {account_of(tape.measured.total)}"</p>
  } else if tape.kept is none {
    <p class="lead">"Peg the tape along a detour: a door, each bend, the other door."</p>
  } else {
    <p class="lead">"Peg another way, to compare with the kept one."</p>
  }
  if tape.kept is not none {
    <p class="way set-aside">"Kept: {account_of(tape.rival.total)}"</p>
  } else if tape.pegs.size >= 2 {
    <p class="way straight">"Straight: {account_of(tape.rival.total)}"</p>
  }
  <p class="advice"><Advice/></p>
}

view Advice() {
  match tape.walker {
    none if tape.pegs.size < 2 => "You can peg it in open snow too, to try a way that nobody took."
    none => "Click a leg's label to suppose that it was already trodden."
    some(who)
      if tape.on_offer.trails.is_empty() => "No row above {who.title}'s has both doors, so the snow is fresh."
    some(who)
      if tape.underfoot.shunned.is_empty() => "{who.title} finds the colored trails, from the rows above."
    some(who) => "{who.title} shuns the prints with red stripes. Each outline is a near miss."
  }
}
