// The tape as it lies on the picture, and the places where it can be pegged.
import ../rules/efforts { in_paces }
import ../rules/geometry { Point, pace }
import ../rules/ground { Mark }
import ../rules/peg_placement { landmarks, snap_in_ring }
import ../rules/pegs { Peg, way_of }
import ../rules/pricing { Measure, Reading }
import ../rules/tape_words { reason, tallies }
import ../state/casebook
import ../state/tape
import ./frame { line_through }
import ./labeling { Scale, label_spots, spread_marks }
import ./pin { Pin }

var scale = Scale.wide

task follow_window {
  run while tape.is_out

  loop {
    @scale = if Window.matches_media("(max-width: 42rem)") { :narrow } else { :wide }
    await Window.wait_for(["resize"])
  }
}

live rings = landmarks(casebook.tonight.evidence)
live own_marks = spread_marks(tape.measured.readings, @scale)
live rival_marks = spread_marks(tape.rival.readings, @scale)

live spots = label_spots(
  tape.measured.readings,
  @rings + tape.corners + way_of(tape.pegs) + (@own_marks + @rival_marks).map(mark => mark.at),
  (tape.measured.readings + tape.rival.readings).map(reading => reading.leg),
  @scale,
)

pub view TapeLine() {
  if tape.kept is some(kept) {
    <Way pegs={kept} measured={tape.rival} is_kept={true}/>
  } else if tape.pegs.size > 2 {
    <path class="chord" d={line_through(way_of(tape.rival_pegs))}/>
  }
  for i, reading in tape.measured.readings key i {
    <path class="leader" d={line_through([reading.leg.point_at(1, 2), @spots[i]])}/>
  }
  <Way pegs={tape.pegs} measured={tape.measured} is_kept={false}/>
}

view Way(pegs: List<Peg>, measured: Measure, is_kept: Bool) {
  live line = line_through(way_of(pegs))

  <g class.spare={is_kept}>
    <path class="casing" d={@line}/>
    <path class={if is_kept { "kept" } else { "tape" }} d={@line}/>
    <path class="ticks" d={@line}/>
    for i, reading in measured.readings if reading.price is :barred(_) key i {
      <path class="impassable" d={line_through([reading.leg.from, reading.leg.to])}/>
    }
    for i, peg in pegs key i { <circle cx={peg.at.x} cy={peg.at.y} r="48"/> }
  </g>
}

// A hop is marked by a round badge with an arch, and a near miss by a warning triangle.
pub view Upsets() {
  for i, mark in @rival_marks key i { <Badge mark={mark} is_rival={true}/> }
  for i, mark in @own_marks key i { <Badge mark={mark} is_rival={false}/> }
}

view Badge(mark: Mark, is_rival: Bool) {
  <g
    class="upset {mark.upset.name}"
    class.rival={is_rival}
    transform="translate({mark.at.x} {mark.at.y})"
  >
    match mark.upset {
      :hop => {
        <circle class="plate" r="72"/>
        <path class="sign" d="M-40 26Q0 -84 40 26"/>
      }
      :near_miss => {
        <path class="plate" d="M0 -92L88 62H-88Z"/>
        <path class="sign" d="M0 -32V6M0 36v1"/>
      }
    }
  </g>
}

pub view TapeButtons() {
  <Landmarks/>
  for i, reading in tape.measured.readings key i {
    <Pin at={@spots[i]}>
      if tape.walker is none and reading.price is :paid(_, _) {
        <button
          class="plain reading"
          class.trodden={reading.footing == :trodden}
          aria-pressed={reading.footing == :trodden}
          on.click={tape.toggle_trodden(i)}
        >
          <Label reading={reading}/>
        </button>
      } else {
        <div
          class="reading fixed"
          class.trodden={reading.footing == :trodden}
          class.barred={reading.price is :barred(_)}
        >
          <Label reading={reading}/>
        </div>
      }
    </Pin>
  }
}

// A ring knows that it was pressed, but only the whole layer knows where in the picture that was.
view Landmarks() {
  var pressed: Point? = none

  <div
    id="landmarks"
    class="landmarks"
    role="presentation"
    tabindex="-1"
    on.click={
      landmark = @pressed.take() else return
      clicked = if event.click_count > 0 {
        frame.point_under(event.x / event.width, event.y / event.height)
      } else {
        none
      }
      tape.peg(snap_in_ring(landmark, tape.corners, clicked else landmark))
    }
  >
    for point in @rings key point {
      <Pin at={point}>
        <button
          class="plain landmark"
          aria-label="Peg {point.x / pace} across, {point.y / pace} down"
          on.click={@pressed = point}
        ></button>
      </Pin>
    }
  </div>
}

view Label(reading: Reading) {
  match reading.price {
    :barred(bar) => <span>{reason(bar)}</span>
    :paid(effort, marks) => {
      <b>{in_paces(effort)}</b>
      <span>{reading.footing.words}</span>
      for count in tallies(marks) { <em>{count}</em> }
    }
  }
}
