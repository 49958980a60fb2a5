import ../rules/evening { Van }
import ./frame { line_through }

// The dotted outline is what people walk round, so its corners are the ones to match to bends.
pub view GhostVan(van: Van, is_solid: Bool) {
  <g class="van" class.unticked={not is_solid}>
    <path class="elbow-room" d={line_through(van.obstacle().corners) + "Z"}/>
    for corner in van.obstacle().corners key corner { <circle cx={corner.x} cy={corner.y} r="26"/> }
    <g transform="translate({van.center().x} {van.center().y})">
      <path class="body" d="M-380 -170H300q90 10 90 90V80q0 80 -90 90H-380Z"/>
      <path d="M130 -170V170M-320 -90H70M-320 0H70M-320 90H70M240 -170v-45M240 170v45"/>
      <path class="body" d="M225 -130l70 -12q30 142 0 284l-70 -12Z"/>
      <path class="lamps" d="M385 -125v40M385 85v40"/>
    </g>
  </g>
}
