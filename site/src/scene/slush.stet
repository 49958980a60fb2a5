// The tracks, with the neon shining in them. A track has one row of prints for each person who
// walked it. This is given no trails, so it can't betray which tracks belong together.
import ../rules/geometry { Point, distance }
import ../rules/town { Square, square_height, square_width }
import ../rules/tracks { Track }
import ./frame { line_through, shifted }

pub const lane_width = 48

pub view Slush(square: Square, shown: List<Track>) {
  <mask
    id="wet"
    maskUnits="userSpaceOnUse"
    x="-200"
    y="-200"
    width={square_width + 400}
    height={square_height + 400}
  >
    <g stroke="white"><Strokes shown={shown} extra={0}/></g>
  </mask>

  // The signs that we face are reflected right down the square, so no track is too far from neon.
  <linearGradient id="reflections" gradientUnits="userSpaceOnUse" x1="0" x2={square_width}>
    for door in square.doors if door.side == :north {
      for side in [-1, 1] {
        <stop
          offset={F64(door.point().x + side * 550) / F64(square_width)}
          stop-color={door.shop.neon}
        />
      }
    }
  </linearGradient>
  <g filter="url(#ragged)">
    <g class="rim"><Strokes shown={shown} extra={34}/></g>
    <g class="water"><Strokes shown={shown} extra={0}/></g>
    <g mask="url(#wet)">
      <g filter="url(#ripples)" opacity="0.9">
        <rect
          fill="url(#reflections)"
          opacity="0.8"
          x="-200"
          y="-200"
          width={square_width + 400}
          height={square_height + 400}
        />
        for door in square.doors {
          <circle
            fill="url(#glow-{Int(door.shop)})"
            cx={door.point().x}
            cy={door.point().y}
            r="1100"
          />
        }
      </g>
    </g>
  </g>
  for track in shown {
    for lane in 0..track.walkers {
      middle = (2 * lane + 1 - track.walkers) * lane_width / 2
      for foot in [0, 1] {
        row = shifted(track.leg, middle - 7 + 14 * foot)
        <path
          class="prints"
          d={line_through([row.from, row.to])}
          stroke-dashoffset={foot * 55 + lane * 23}
        />
      }
    }
  }
}

view Strokes(shown: List<Track>, extra: Int) {
  for track in shown {
    <path
      d={line_through([track.leg.from, track.leg.to])}
      stroke-width={track.walkers * lane_width + 26 + extra}
      stroke-linecap="round"
    />
  }
}

// A label at a crossing could belong to either track, so it goes as far from other tracks as it
// can.
fn clearest_spot(track: Track, shown: [Track]) -> Point {
  others = shown.filter(other => other != track)
  spots = [4, 3, 5, 2, 6].map(eighths => track.leg.point_at(eighths, 8))
  spots.max_by(spot => room_at(spot, others)) else panic("there are five spots")
}

fn room_at(spot: Point, others: [Track]) -> Int {
  others.map(other => distance(other.leg.nearest_to(spot), spot)).min() else 0
}

// The rows are slow to count by eye, so each shared track is labeled too.
pub view Tallies(shown: List<Track>) {
  for track in shown if track.walkers > 1 {
    at = clearest_spot(track, shown)
    <g class="tally" transform="translate({at.x} {at.y})">
      <circle r="62"/>
      <text y="30">"{track.walkers}"</text>
    </g>
  }
}
