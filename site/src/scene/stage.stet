// The picture, with everything that's drawn on it or can be pressed in it.
import icons { Icon }
import extra/zoomable { Zoomable }
import ../state/casebook
import ../state/hint
import ../state/pencil
import ../state/replay
import ./footprints { Footprints, Mismatches }
import ./frame
import ./hint_marks { HintMarks }
import ./photo { Photo }
import ./pin { Pin }
import ./shopkeepers { Shopkeepers }
import ./sketch { Sketch }
import ./slush { Tallies }

pub view Stage() {
  live square = casebook.tonight.story.square

  <Zoomable label={@square.name} most={3.0}>
    <div class="stage">
      <Photo square={@square} shown={casebook.tonight.evidence.tracks}/>
      <div class="dusk" class.fallen={replay.showing is not none or hint.showing is not none}></div>
      <div class="rain"></div>
      <svg class="marks" viewBox={frame.view_box} aria-hidden="true">
        if replay.showing is some(walked) {
          if replay.outcome is not none { <Mismatches stretches={walked.stretches}/> }
          <Footprints trails={walked.trails} reached={replay.reached}/>
        } else if hint.showing is some(clue) {
          <HintMarks clue={clue}/>
        } else {
          <Sketch square={@square} guesses={casebook.notes.theory.guesses}/>
        }
        <Tallies shown={casebook.tonight.evidence.tracks}/>
      </svg>
      <Doorsteps/>
      <Shopkeepers/>
    </div>
  </Zoomable>
}

view Doorsteps() {
  for door in casebook.tonight.story.square.doors {
    <Pin at={door.point()}>
      <button
        class="plain doorstep"
        aria-label="{door.shop.title} door"
        style.color={pencil.subject?.walker.color else "white"}
        disabled={pencil.subject is none}
        on.click={pencil.point_at_door(door.shop)}
      >
        <Icon name={icons.door_open}/>
      </button>
    </Pin>
  }
}
