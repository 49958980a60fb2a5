// A hint's marks: a ring round the bend, the trail that it's in, and the way that wasn't taken.
import ../rules/clues { Clue }
import ../rules/hints { ring_radius }
import ./frame { line_through }

pub view HintMarks(clue: Clue) {
  <g class="hint">
    <path class="walked" d={line_through(clue.way)}/>
    <path class="shortcut" d={line_through(clue.shortcut)}/>
    <circle class="ring" key={clue.bend()} cx={clue.bend().x} cy={clue.bend().y} r={ring_radius}/>
  </g>
}
