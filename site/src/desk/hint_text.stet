import ../rules/clues { Clue }
import ../rules/hints { conclusion, reasoning }
import ../state/casebook
import ../state/hint
import ./report { Objection }

pub view HintText(clue: Clue) {
  live theory = casebook.notes.theory
  live objection = casebook.tonight.objections(@theory.evening().crossings).first()

  <p class="lead">{conclusion(casebook.tonight, clue)}</p>
  <p>
    <span class="reasoning">{reasoning(casebook.tonight, clue)}</span>
    " "
    <button class="link" on.click={hint.dismiss()}>"Hide hint"</button>
  </p>
  if @theory.unfinished().is_empty() and @objection is some(remark) { <Objection remark={remark}/> }
}
