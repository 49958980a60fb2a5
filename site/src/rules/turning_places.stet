// The places where a walker might turn. The search tries only these, and not all of the snow.
import ./finer_places { finer_places }
import ./geometry { Leg, Point, crossings, octagon, pace }
import ./ground { Ground }
import ./lists { distinct }
import ./outlines { outline_round }
import ./town { is_clear_of_walls }

// Everywhere that someone may turn between two doors. The finer places are for threading between
// outlines.
pub data Places { usual: List<Point> = [], finer: List<Point> = [] }

pub fn Places.has(self, point: Point) -> Bool { @usual.has(point) or @finer.has(point) }

pub fn places_between(underfoot: Ground, doors: Leg) -> Places {
  claim result.usual == places_in_snow(underfoot) + places_beside(underfoot, doors)
  claim every place in result.usual + result.finer { not underfoot.is_shunned(place) }

  Places {
    usual: places_in_snow(underfoot) + places_beside(underfoot, doors),
    finer: finer_places(underfoot, doors),
  }
}

// The places where turning could make a walk easier: at an obstacle's corner, at any pace of a
// trail, where trails cross, and just clear of shunned prints. Only those on a trail may be right
// against a wall. They're sorted, so that a tie can't be settled by the order in which earlier
// people came.
pub fn places_in_snow(underfoot: Ground) -> List<Point> {
  claim every place in result { not underfoot.is_shunned(place) }

  on_trails = underfoot.trodden.flat_map(leg => places_on(underfoot, leg.undirected()))
    + crossings(underfoot.trodden)
  off_trails = underfoot.obstacles.flat_map(obstacle => obstacle.corners)
    + underfoot.outline_middles.flat_map(middle => places_round(underfoot, middle))
  places = on_trails + off_trails.filter(is_clear_of_walls)
  distinct(places.filter(place => not underfoot.is_shunned(place)))
}

fn places_along(leg: Leg, spacing: Int) -> List<Point> {
  count = max(leg.length() / spacing, 1)
  List.filled_by(count + 1, i => leg.point_at(i, count))
}

// A trail can be worth following up to the edge of shunned prints, so its places are closer there.
fn places_on(underfoot: Ground, trail: Leg) -> List<Point> {
  near_prints = places_along(trail, pace / 4)
    .filter(place => underfoot.shunned.any(prints => prints.is_within(5 * pace / 4, place)))
    .filter(place => not underfoot.shunned.any(prints => prints.is_within(3 * pace / 8, place)))
  places_along(trail, pace) + near_prints
}

// If the place to turn happens to be in the shunned prints, the snow just next to it will do.
fn places_round(underfoot: Ground, middle: Point) -> List<Point> {
  outline_round(middle).corners.flat_map(place => {
    if underfoot.is_shunned(place) { octagon(place, pace / 8).corners } else { [place] }
  })
}

// A walker whose own straight way is in shunned prints can turn a little to one side of its middle.
fn places_beside(underfoot: Ground, straight: Leg) -> List<Point> {
  claim every place in result { not underfoot.is_shunned(place) }

  if not underfoot.shunned.any(prints => straight.runs_along(prints)) { return [] }
  aside = min(straight.length() / 16, 2 * pace)
  octagon(straight.point_at(1, 2), aside).corners.filter(place => {
    is_clear_of_walls(place)
      and not underfoot.is_shunned(place)
      and not straight.is_within(3 * aside / 4, place)
  })
}
