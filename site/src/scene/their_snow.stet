// The snow as the person on the tape finds it: the earlier trails, and what they keep clear of.
import ../rules/evening { Trail }
import ../rules/geometry { Leg, Point, legs_of }
import ../rules/ground { Ground }
import ../rules/outlines { outline_round }
import ../rules/town { square_height, square_width }
import ./footprints { lane }
import ./frame { line_through, shifted }

// An unticked trail keeps its lane, so that the others aren't seen to move.
pub view TheirSnow(trails: List<Trail>, ticked: List<Trail>, underfoot: Ground) {
  <clipPath id="open-square"><rect width={square_width} height={square_height}/></clipPath>
  <g clip-path="url(#open-square)">
    for middle in underfoot.outline_middles key middle {
      <path class="outline" d={line_through(outline_round(middle).corners) + "Z"}/>
    }
  </g>
  <path class="shunned" d={lines(underfoot.shunned)}/>
  for i, trail in trails if ticked.has(trail) key trail.crossing.walker {
    legs = legs_of(trail.points)

    // Where it followed a trail that has been unticked, the snow is fresh again.
    lifted = legs.flat_map(leg => leg.without(underfoot.trodden))
    <g class="laid" color={trail.crossing.walker.color} data-walker={trail.crossing.walker.name}>
      <path class="trail" d={line_through(legs.flat_map(leg => in_lane(leg, trails[..i])))}/>
      <path class="lifted" d={lifted.map(leg => line_through(in_lane(leg, trails[..i]))).join("")}/>
    </g>
  }
}

fn in_lane(leg: Leg, earlier: [Trail]) -> List<Point> {
  Leg { from, to } = shifted(leg, lane(leg, earlier) * 2 / 3)
  [from, to]
}

fn lines(legs: [Leg]) -> Text { legs.map(leg => line_through([leg.from, leg.to])).join("") }
