// The picture, with everything that's drawn on it or can be pressed in it.
import icons { Icon }
import extra/zoomable { Zoom, Zoomable }
import ../state/casebook
import ../state/hint
import ../state/pencil
import ../state/replay
import ../state/tape
import ./footprints { Footprints, Mismatches }
import ./ghost_van { GhostVan }
import ./hint_marks { HintMarks }
import ./photo { Photo }
import ./pin { Pin }
import ./shopkeepers { Shopkeepers }
import ./sketch { Sketch }
import ./slush { Tallies }
import ./snow_clicks { ClickableSnow }
import ./tape_marks { TapeButtons, TapeLine, Upsets }
import ./their_snow { TheirSnow }

pub view Stage() {
  live square = casebook.tonight.story.square
  live is_glowing =
    replay.showing is not none or hint.showing is not none or tape.walker is not none
  var zoom = Zoom()

  <Zoomable label={@square.name} most={3.0} zoom={edit @zoom}>
    <div class="stage">
      <Photo square={@square} shown={casebook.tonight.evidence.tracks}/>
      <div class="dusk" class.fallen={@is_glowing} class.muted-neon={tape.walker is not none}></div>
      <div class="rain"></div>
      <ClickableSnow class="marks" zoom={edit @zoom}>
        if casebook.notes.theory.van is some(van) {
          <GhostVan van={van} is_solid={not tape.unticked.has(:van)}/>
        }
        if tape.walker is not none {
          <TheirSnow
            trails={tape.on_offer.trails}
            ticked={tape.setting.trails}
            underfoot={tape.underfoot}
          />
        }
        if replay.showing is some(walked) {
          if replay.outcome is not none { <Mismatches stretches={walked.stretches}/> }
          <Footprints trails={walked.trails} reached={replay.reached}/>
        } else if hint.showing is some(clue) {
          <HintMarks clue={clue}/>
        } else if tape.walker is none {
          <Sketch square={@square} guesses={casebook.notes.theory.guesses}/>
        }
        <TapeLine/>
        <Tallies shown={casebook.tonight.evidence.tracks}/>
        <Upsets/>
      </ClickableSnow>
      if tape.is_out { <TapeButtons/> } else { <Doorsteps/> }
      <Shopkeepers/>
    </div>
  </Zoomable>
}

view Doorsteps() {
  for door in casebook.tonight.story.square.doors {
    <Pin at={door.point()}>
      <button
        class="plain doorstep"
        aria-label="{door.shop.title} door"
        style.color={pencil.subject?.walker.color else "white"}
        disabled={pencil.subject is none}
        on.click={pencil.point_at_door(door.shop)}
      >
        <Icon name={icons.door_open}/>
      </button>
    </Pin>
  }
}
