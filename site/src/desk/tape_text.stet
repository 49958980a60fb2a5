import ../rules/pricing { compare }
import ../rules/tape_words { account_of, ruling }
import ../state/tape

pub view TapeText() {
  if tape.pegs.size < 2 {
    <p class="lead">"Peg the tape along a detour: a door, each bend, the other door."</p>
    <p>"You can peg it in open snow too, to try a way that nobody took."</p>
  } else {
    <p class="lead">{ruling(compare(tape.measured.total, tape.rival.total), "straight")}</p>
    <p class="way own">"Tape: {account_of(tape.measured.total)}"</p>
    <p class="way straight">"Straight: {account_of(tape.rival.total)}"</p>
    if tape.walker is none { <p>"Click a leg's label to suppose that it was already trodden."</p> }
  }
}
