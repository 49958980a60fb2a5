// The tracks, with the neon shining in them. A track has one row of prints for each person who
// walked it. This is given no trails, so it can't betray which tracks belong together.
import ../rules/ground { square_height, square_width }
import ../rules/town { Square }
import ../rules/tracks { Track }
import ./frame { line_through, shifted }

pub const lane_width = 48

pub view Slush(square: Square, shown: List<Track>) {
  <mask
    id="wet"
    maskUnits="userSpaceOnUse"
    x="-200"
    y="-200"
    width={square_width + 400}
    height={square_height + 400}
  >
    <g stroke="white"><Strokes shown={shown} extra={0}/></g>
  </mask>
  <g filter="url(#ragged)">
    <g class="rim"><Strokes shown={shown} extra={34}/></g>
    <g class="water"><Strokes shown={shown} extra={0}/></g>
    <g mask="url(#wet)">
      <g filter="url(#ripples)" opacity="0.9">
        for door in square.doors {
          <circle
            fill="url(#glow-{Int(door.shop)})"
            cx={door.point().x}
            cy={door.point().y}
            r="1900"
          />
        }
      </g>
    </g>
  </g>
  for track in shown {
    for lane in 0..track.walkers {
      middle = (2 * lane + 1 - track.walkers) * lane_width / 2
      for foot in [0, 1] {
        row = shifted(track.leg, middle - 7 + 14 * foot)
        <path
          class="prints"
          d={line_through([row.from, row.to])}
          stroke-dashoffset={foot * 55 + lane * 23}
        />
      }
    }
  }
}

view Strokes(shown: List<Track>, extra: Int) {
  for track in shown {
    <path
      d={line_through([track.leg.from, track.leg.to])}
      stroke-width={track.walkers * lane_width + 26 + extra}
      stroke-linecap="round"
    />
  }
}

// The rows are slow to count by eye, so each shared track is labeled too.
pub view Tallies(shown: List<Track>) {
  for track in shown if track.walkers > 1 {
    at = track.leg.point_at(1, 2)
    <g class="tally" transform="translate({at.x} {at.y})">
      <circle r="62"/>
      <text y="30">"{track.walkers}"</text>
    </g>
  }
}
