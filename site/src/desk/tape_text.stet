import ../rules/ground { in_paces }
import ../rules/measuring { efforts, straight_effort }
import ../state/tape

pub view TapeText() {
  if tape.pegs.size < 2 {
    <p class="lead">"Peg the tape along a detour: a door, each bend, the other door."</p>
    <p>"You can peg it in open snow too, to try a way that nobody took."</p>
  } else {
    <p class="lead">
      "This way feels like {in_paces(efforts(tape.pegs).sum())} paces. "
      "Straight over fresh snow is {in_paces(straight_effort(tape.pegs))}."
    </p>
    <p>
      "Click a leg's label to suppose that it was already trodden. Does the detour pay then? "
      <button class="link" on.click={tape.wind_in()}>"Start again"</button>
    </p>
  }
}
