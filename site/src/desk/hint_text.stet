import ../rules/clues { Clue }
import ../rules/hints { conclusion, reasoning }
import ../state/casebook
import ../state/hint
import ../state/tape
import ./report { Objection }

// The button goes with the hint's words, so the keyboard moves on to what's to be done next.
fn measure(clue: Clue) {
  tape.lay_along(clue)
  Window.focus(if tape.to_untick is none { "tape-tools" } else { "box-to-untick" })
}

pub view HintText(clue: Clue) {
  live theory = casebook.notes.theory
  live objection = casebook.tonight.objections(@theory.evening().crossings).first()

  <p class="lead">{conclusion(casebook.tonight, clue)}</p>
  <p>
    <span class="reasoning">{reasoning(casebook.tonight, clue)}</span>
    " "
    <span class="actions">
      <button class="link" on.click={measure(clue)}>"Measure it"</button>
      <button class="link" on.click={hint.dismiss()}>"Hide hint"</button>
    </span>
  </p>
  if @theory.unfinished().is_empty() and @objection is some(remark) { <Objection remark={remark}/> }
}
