// Clicks on the snow, which count in the order that they were made.
//
// A double click zooms, but it starts as a plain click. So a click waits a moment, to see whether
// it's the first half of one. If the player does anything else meanwhile, it counts before that.
import browser
import extra/zoomable { Zoom }
import ../rules/evening { Van }
import ../rules/geometry { Point }
import ../rules/peg_placement { legs_to_follow, snap }
import ../state/casebook
import ../state/replay
import ../state/tape
import ./frame

// This is a little longer than the two halves of a double click can be apart.
const double_click_time = 400ms

// What a click on the snow is for. That's settled as it's made, though it may count a moment later.
type Click = peg(Point) | park(Van)

fn click_at(point: Point) -> Click? {
  evidence = casebook.tonight.evidence
  if tape.is_out {
    return :peg(snap(evidence, tape.corners, legs_to_follow(tape.setting), point))
  }

  if evidence.has_van and replay.outcome != :solved { :park(Van.nearest(point)) } else { none }
}

// The layer of the picture that takes the clicks. Zoomable doesn't report its gestures, so they're
// told by a change in `zoom`. That's never changed here, but without `edit` a listener would see
// only the zoom that was last drawn.
pub view ClickableSnow(edit zoom: Zoom, children: view(), ...svg) {
  var waiting: Click? = none
  var zoom_before_press = Zoom()
  var zoom_before_lift = Zoom()

  // If the view has moved since the press, this is just the end of a drag or a double click.
  fn start_waiting(point: Point) {
    if @zoom == @zoom_before_press { @waiting = click_at(point) }
  }

  fn count_click() {
    match @waiting.take() else return {
      :peg(at) => tape.peg(at)
      :park(van) => casebook.park(van)
    }
  }

  task wait_for_second_half {
    run while @waiting is not none
    restart on @waiting

    // A double click zooms as the pointer lifts. The window hears of a lift before Zoomable if it
    // captures, and after if it doesn't, so these two see whether that very lift zoomed.
    window.on_pointerup(_ => @zoom_before_lift = @zoom, capture: true)
    window.on_pointerup(_ => if @zoom == @zoom_before_lift {
      count_click()
    } else {
      @waiting = none
    })

    // A control can be used with no pointer too. These capture, to come ahead of its own handler.
    // A key that repeats was already down, so it's nothing new, and mustn't split a double click.
    window.on_click(_ => count_click(), capture: true)
    window.on_change(_ => count_click(), capture: true)
    window.on_keydown(key => if not key.repeat { count_click() }, capture: true)

    // Otherwise it counts when the page is left, or when it's too late for a second half.
    window.on_pagehide(_ => count_click())
    await sleep(double_click_time)
    count_click()
  }

  <svg
    ...
    viewBox={frame.view_box}
    role="presentation"
    aria-hidden="true"
    on.pointerdown={@zoom_before_press = @zoom}
    on.click={
      point = frame.point_under(event.x / event.width, event.y / event.height) else return
      start_waiting(point)
    }
  >
    children()
  </svg>
}
