// The van's line in the notebook. Its buttons do for the keyboard what a click on the snow does.
import icons { Icon }
import ../rules/evening { Van, parking_grid }
import ../rules/geometry { Point, pace }
import ../state/casebook
import ./nudge { Nudge }

fn nudged(van: Van, nudge: Nudge) -> Van {
  Point { x, y } = van.center()
  Van.nearest(Point(x + nudge.dx * parking_grid, y + nudge.dy * parking_grid))
}

pub view VanRow() {
  <div class="van-row" tabindex="-1">
    <b>"The van"</b>
    if casebook.notes.theory.van is some(van) {
      <span>"{van.center().x / pace} across, {van.center().y / pace} down"</span>
      for nudge in Nudge.all {
        <button
          class="icon small"
          aria-label="Move the van {nudge.name}"
          on.click={casebook.park(nudged(van, nudge))}
        >
          <Icon name={nudge.arrow}/>
        </button>
      }
    } else {
      <span>"Click the snow where it stood."</span>
      <button class="small" on.click={casebook.park(Van { column: 11, row: 7 })}>"Park it"</button>
    }
  </div>
}
