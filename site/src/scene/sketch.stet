// The player's theory in pencil: a straight arrow from door to door for each person.
import ../rules/geometry { Leg }
import ../rules/theory { Guess }
import ../rules/town { Square }
import ./frame { heading, line_through }

pub view Sketch(square: Square, guesses: List<Guess>) {
  for place, guess in guesses {
    from = square.doorstep(guess.from else continue)
    <g class="sketch" color={guess.walker.color} data-walker={guess.walker.name}>
      <circle cx={from.x} cy={from.y} r={130 + 22 * place}/>
      if guess.to is some(shop) {
        line = Leg(from, square.doorstep(shop))
        tip = line.point_at(line.length() - 170, line.length())
        <path class="shaft" d={line_through([line.from, line.to])}/>
        <path
          d="M-90 -55L0 0L-90 55"
          transform="translate({tip.x} {tip.y}) rotate({heading(line)})"
        />
      }
    </g>
  }
}
