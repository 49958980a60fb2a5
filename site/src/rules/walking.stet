// The way that a walker takes across the ground. Start at `way_taken`, and read down.
import ./easiest { Effort, easiest_way, is_way, total }
import ./geometry { Leg, Point }
import ./ground { Ground }
import ./threading { way_under }
import ./turning_places { Places, places_between }

// The way goes from the first stop to the second, and turns only at stops.
spec fn goes_by(way: [Point], stops: [Point]) -> Bool {
  stops.size >= 2
    and way.size >= 2
    and way[0] == stops[0]
    and way[way.size - 1] == stops[1]
    and every point in way { stops.has(point) }
}

// The way is always planned from the same end, so that a trail doesn't show which way it was
// walked, even where two ways tie.
pub fn way_taken(underfoot: Ground, from: Point, to: Point) -> List<Point> {
  claim result.size >= 2 and result[0] == from and result[result.size - 1] == to

  spec ends = Leg(from, to).undirected()
  spec places = places_between(underfoot, ends)
  spec planned = if to < from { result.reversed() } else { result }
  claim every point in result { point == from or point == to or places.has(point) }
  claim every other: List<Point> {
    if goes_by(other, [ends.from, ends.to] + places.usual) {
      underfoot.whole_effort(planned) <= underfoot.whole_effort(other)
    }
  }

  // Someone who stopped in shunned prints would get over them without paying for a hop.
  claim every point in result {
    point == from or point == to or not underfoot.is_shunned(point)
  }

  doors = Leg(from, to).undirected()
  way = search_usual_then_finer(underfoot, doors, places_between(underfoot, doors))
  if to < from { way.reversed() } else { way }
}

pub proof fn a_way_hides_its_direction(underfoot: Ground, from: Point, to: Point) {
  require from != to
  claim way_taken(underfoot, from, to) == way_taken(underfoot, to, from).reversed()
}

// The easiest way by the usual places, unless the finer ones give an easier one.
pub fn search_usual_then_finer(underfoot: Ground, ends: Leg, places: Places) -> List<Point> {
  claim result.size >= 2 and result[0] == ends.from and result[result.size - 1] == ends.to
  claim every point in result { point == ends.from or point == ends.to or places.has(point) }
  claim every other: List<Point> {
    if goes_by(other, [ends.from, ends.to] + places.usual) {
      underfoot.whole_effort(result) <= underfoot.whole_effort(other)
    }
  }

  way = search_every_step(underfoot, [ends.from, ends.to] + places.usual)
  if places.finer.is_empty() or ends.from == ends.to { return way }

  // The finer search isn't proved, so what it finds is checked.
  limit = underfoot.effort_of(way)
  threaded = way_under(underfoot, limit, ends, places) else return way
  is_sound = threaded.first() == ends.from
    and threaded.last() == ends.to
    and threaded.all(point => point == ends.from or point == ends.to or places.has(point))
    and underfoot.effort_of(threaded) < limit
  if is_sound { threaded } else { panic("the finer search went wrong") }
}

// The easiest way from the first stop to the second, out of every step between two stops.
fn search_every_step(underfoot: Ground, stops: [Point]) -> List<Point> {
  proved require stops.size >= 2
  claim result == stops_to_turn_at(underfoot, stops).map(stop => stops[stop])
  claim goes_by(result, stops)
  claim every other: List<Point> {
    if goes_by(other, stops) {
      underfoot.whole_effort(result) <= underfoot.whole_effort(other)
    }
  }

  order = stops_to_turn_at(underfoot, stops)
  way = order.map(stop => stops[stop])
  spec steps = steps_between(underfoot, stops)
  proof same_effort(underfoot, stops, steps, order, way)
  prove every other: List<Point> {
    if goes_by(other, stops) { underfoot.whole_effort(way) <= underfoot.whole_effort(other) }
  } by {
    if goes_by(other, stops) {
      spec numbers = numbered(other, stops)
      same_effort(underfoot, stops, steps, numbers, other)
    }
  }

  way
}

// The same way, as positions in the list of stops.
fn stops_to_turn_at(underfoot: Ground, stops: [Point]) -> List<Int> {
  proved require stops.size >= 2
  claim is_way(result, stops.size, 0, 1)
  claim every other: List<Int> {
    if is_way(other, stops.size, 0, 1) {
      total(steps_between(underfoot, stops), result)
        <= total(steps_between(underfoot, stops), other)
    }
  }

  easiest_way(steps_between(underfoot, stops), 0, 1)
}

fn steps_between(underfoot: Ground, stops: [Point]) -> List<List<Effort>> {
  claim result.size == stops.size and easiest.is_square(result)
  claim every a, from in stops {
    every b, to in stops {
      underfoot.effort(Leg(from, to)) returns _ and result[a][b] == underfoot.effort(Leg(from, to))
    }
  }

  stops.map(from => stops.map(to => underfoot.effort(Leg(from, to))))
}

// A way as the search would write it. A door can be among the stops twice.
spec fn numbered(way: [Point], stops: [Point]) -> List<Int> {
  require goes_by(way, stops)
  claim is_way(result, stops.size, 0, 1) and result.size == way.size
  claim every i, stop in result { stops[stop] == way[i] }

  range_list(0, way.size)
    .map(i => if i == 0 { 0 } else if i == way.size - 1 { 1 } else { stops.find(way[i]) else 0 })
}

proof fn same_effort(
  underfoot: Ground,
  stops: [Point],
  steps: [List<Effort>],
  order: [Int],
  way: [Point],
) {
  require steps.size == stops.size and easiest.is_square(steps)
  require every a, from in stops {
    every b, to in stops {
      underfoot.effort(Leg(from, to)) returns _ and steps[a][b] == underfoot.effort(Leg(from, to))
    }
  }

  require order.size == way.size
  require every i, stop in order { 0 <= stop < stops.size and stops[stop] == way[i] }
  claim total(steps, order) == underfoot.whole_effort(way)

  if way.size >= 2 {
    same_effort(underfoot, stops, steps, order[..way.size - 1], way[..way.size - 1])
  }
}
