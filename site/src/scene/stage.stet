// The picture, with everything that's drawn on it or can be pressed in it.
import browser
import icons { Icon }
import extra/zoomable { Zoom, Zoomable }
import ../rules/evening { Van }
import ../rules/geometry { Point }
import ../rules/peg_placement { legs_to_follow, snap }
import ../state/casebook
import ../state/hint
import ../state/pencil
import ../state/replay
import ../state/tape
import ./footprints { Footprints, Mismatches }
import ./frame
import ./ghost_van { GhostVan }
import ./hint_marks { HintMarks }
import ./photo { Photo }
import ./pin { Pin }
import ./shopkeepers { Shopkeepers }
import ./sketch { Sketch }
import ./slush { Tallies }
import ./tape_marks { TapeButtons, TapeLine, Upsets }
import ./their_snow { TheirSnow }

// This is a little longer than the two halves of a double click can be apart.
const double_click_time = 400ms

// What a click on the snow is for. That's settled as it's made, though it may count a moment later.
type Click = peg(Point) | park(Van)

fn click_at(point: Point) -> Click? {
  evidence = casebook.tonight.evidence
  if tape.is_out {
    return :peg(snap(evidence, tape.corners, legs_to_follow(tape.setting), point))
  }

  if evidence.has_van and replay.outcome != :solved { :park(Van.nearest(point)) } else { none }
}

pub view Stage() {
  live square = casebook.tonight.story.square
  live is_glowing =
    replay.showing is not none or hint.showing is not none or tape.walker is not none
  var zoom = Zoom()
  var zoom_at_press = Zoom()
  var zoom_at_lift = Zoom()
  var waiting: Click? = none

  fn count_click() {
    match @waiting.take() else return {
      :peg(at) => tape.peg(at)
      :park(van) => casebook.park(van)
    }
  }

  // A double click zooms, but it starts as a plain click. So a click waits to see whether the next
  // lift of the pointer zooms. If the player does anything else, it counts before that's handled.
  task wait_for_second_click {
    run while @waiting is not none
    restart on @waiting

    window.on_pointerup(_ => @zoom_at_lift = @zoom, capture: true)
    window.on_pointerup(_ => if @zoom == @zoom_at_lift { count_click() } else { @waiting = none })
    window.on_click(_ => count_click(), capture: true)
    window.on_change(_ => count_click(), capture: true)
    window.on_keydown(key => if not key.repeat { count_click() }, capture: true)
    window.on_pagehide(_ => count_click())
    await sleep(double_click_time)
    count_click()
  }

  <Zoomable label={@square.name} most={3.0} zoom={edit @zoom}>
    <div class="stage">
      <Photo square={@square} shown={casebook.tonight.evidence.tracks}/>
      <div class="dusk" class.fallen={@is_glowing} class.muted-neon={tape.walker is not none}></div>
      <div class="rain"></div>
      <svg
        class="marks"
        viewBox={frame.view_box}
        role="presentation"
        aria-hidden="true"
        on.pointerdown={@zoom_at_press = @zoom}
        on.click={
          point = frame.point_under(event.x / event.width, event.y / event.height) else return
          if @zoom == @zoom_at_press { @waiting = click_at(point) }
        }
      >
        if casebook.notes.theory.van is some(van) {
          <GhostVan van={van} is_solid={not tape.unticked.has(:van)}/>
        }
        if tape.walker is not none {
          <TheirSnow
            trails={tape.on_offer.trails}
            ticked={tape.setting.trails}
            underfoot={tape.underfoot}
          />
        }
        if replay.showing is some(walked) {
          if replay.outcome is not none { <Mismatches stretches={walked.stretches}/> }
          <Footprints trails={walked.trails} reached={replay.reached}/>
        } else if hint.showing is some(clue) {
          <HintMarks clue={clue}/>
        } else if tape.walker is none {
          <Sketch square={@square} guesses={casebook.notes.theory.guesses}/>
        }
        <TapeLine/>
        <Tallies shown={casebook.tonight.evidence.tracks}/>
        <Upsets/>
      </svg>
      if tape.is_out { <TapeButtons/> } else { <Doorsteps/> }
      <Shopkeepers/>
    </div>
  </Zoomable>
}

view Doorsteps() {
  for door in casebook.tonight.story.square.doors {
    <Pin at={door.point()}>
      <button
        class="plain doorstep"
        aria-label="{door.shop.title} door"
        style.color={pencil.subject?.walker.color else "white"}
        disabled={pencil.subject is none}
        on.click={pencil.point_at_door(door.shop)}
      >
        <Icon name={icons.door_open}/>
      </button>
    </Pin>
  }
}
