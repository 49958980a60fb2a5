import ../rules/geometry { Point }
import ./frame { percent_across, percent_down }

// Centers some HTML on a point of the picture. Pressing it doesn't pan or zoom the picture.
pub view Pin(at: Point, children: view()) {
  <div
    class="pin"
    style.left="{percent_across(at)}%"
    style.top="{percent_down(at)}%"
    on.pointerdown={event.stop_propagation()}
    on.dblclick={event.stop_propagation()}
  >
    children()
  </div>
}
