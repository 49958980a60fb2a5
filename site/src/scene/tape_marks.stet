// The tape as it lies on the picture, and the places where it can be pegged.
import ../rules/geometry { legs_of, pace }
import ../rules/ground { in_paces }
import ../rules/measuring { efforts, landmarks }
import ../state/casebook
import ../state/tape
import ./frame { line_through }
import ./pin { Pin }

pub view TapeLine() {
  live points = tape.pegs.map(peg => peg.at)

  if @points.size > 2 {
    <path class="chord" d={line_through([@points[0], @points[@points.size - 1]])}/>
  }
  <path class="tape" d={line_through(@points)}/>
  <path class="ticks" d={line_through(@points)}/>
  for i, point in @points key i { <circle cx={point.x} cy={point.y} r="48"/> }
}

pub view TapeButtons() {
  live leg_efforts = efforts(tape.pegs)

  for point in landmarks(casebook.tonight.evidence) key point {
    <Pin at={point}>
      <button
        class="plain landmark"
        aria-label="Peg {point.x / pace} across, {point.y / pace} down"
        on.click={tape.peg(point)}
      ></button>
    </Pin>
  }
  for i, leg in legs_of(tape.pegs.map(peg => peg.at)) key i {
    is_trodden = tape.pegs.get(i + 1)?.is_trodden == true
    <Pin at={frame.shifted(leg, 190).point_at(1, 2)}>
      <button class="plain reading" aria-pressed={is_trodden} on.click={tape.toggle_trodden(i)}>
        <b>{in_paces(@leg_efforts[i])}</b>
        <span>
          if is_trodden { "trodden" } else { "fresh" }
        </span>
      </button>
    </Pin>
  }
}
