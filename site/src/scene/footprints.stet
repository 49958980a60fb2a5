// A replay's glowing footprints, and the places where they differ from the picture.
import ../rules/evening { Trail }
import ../rules/geometry { Leg, Point, legs_of }
import ../rules/people { Person }
import ../rules/tracks { Stretch }
import ./frame { heading, line_through, shifted }

const step_length = 85
const lane_gap = 58
const boot = "M-6 -11C10 -18 33 -13 33 0S10 18 -6 11ZM-13 -10h-9a10 10 0 0 0 0 20h9Z"

// `along` is how far the whole replay has got when this print is made.
data Print { along: Int, at: Point, degrees: F64 }

fn prints_of(trail: Trail, earlier: [Trail]) -> List<Print> {
  var prints = List<Print>(), walked = earlier.sum(it => it.length())
  for leg in legs_of(trail.points) {
    steps = max(leg.length() / step_length, 1)
    offset = lane(leg, earlier)
    for step in 0..steps {
      foot = if prints.size % 2 == 0 { -14 } else { 14 }
      at = shifted(leg, offset + foot).point_at(2 * step + 1, 2 * steps)
      prints.push(Print { along: walked + leg.length() * step / steps, at, degrees: heading(leg) })
    }

    walked += leg.length()
  }

  prints
}

// Later walkers are drawn to either side of the first, so that every color shows.
pub fn lane(leg: Leg, earlier: [Trail]) -> Int {
  middle = leg.point_at(1, 2)
  sharing = earlier.count(it => legs_of(it.points).any(other => other.holds(middle)))
  is_to_the_right = (sharing % 2 == 1) == (leg == leg.undirected())
  (sharing + 1) / 2 * if is_to_the_right { lane_gap } else { -lane_gap }
}

pub view Footprints(trails: List<Trail>, reached: Int) {
  live prints = List.filled_by(trails.size, i => prints_of(trails[i], trails[..i]))

  for i, trail in trails key trail.crossing.walker {
    walker = trail.crossing.walker
    <g class="footprints" color={walker.color} data-walker={walker.name}>
      for print in @prints[i] if print.along < reached key print.along {
        <path
          d={boot}
          transform="translate({print.at.x} {print.at.y}) rotate({print.degrees}) scale(1.2)"
        />
      }
    </g>
  }
  for i, trail in trails key trail.crossing.walker {
    is_under_way = @prints[i].any(print => print.along >= reached)
    latest = @prints[i].last_where(print => print.along < reached) else continue
    if is_under_way { <NameTag walker={trail.crossing.walker} at={latest.at}/> }
  }
}

view NameTag(walker: Person, at: Point) {
  <g class="name-tag" color={walker.color} transform="translate({at.x} {at.y})">
    <circle r="60"/>
    <text y="-110">{walker.title}</text>
  </g>
}

pub view Mismatches(stretches: List<Stretch>) {
  for stretch in stretches if stretch.real != stretch.replayed {
    <path
      class={if stretch.is_stray() { "stray" } else { "unexplained" }}
      d={line_through([stretch.leg.from, stretch.leg.to])}
    />
  }
}
