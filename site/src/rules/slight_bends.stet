// The bends that the tape makes for a walker, on a stretch that's pegged as straight.
import ./efforts { barred }
import ./geometry { Leg, Point, distance, is_on, legs_of }
import ./ground { Ground }
import ./turning_places { Places }
import ./walking { search_usual_then_finer }

// What looks like one straight step can have bends that are too slight to see. A walker makes them,
// at any of these places, to clear something by a hair, or if no other way would be easier.
pub fn with_slight_bends(underfoot: Ground, step: Leg, places: Places) -> List<Point> {
  claim result.size >= 2 and result[0] == step.from and result[result.size - 1] == step.to
  claim every point in result {
    point == step.from or point == step.to or (places.has(point) and is_on(step, point))
  }

  ends = step.undirected()
  bent = search_usual_then_finer(underfoot, ends, Places {
    usual: of_use_along(underfoot, step, places.usual),
    finer: of_use_along(underfoot, step, places.finer),
  })

  is_walked = bent.size == 2
    or trouble(underfoot, bent) < trouble(underfoot, [ends.from, ends.to])
    or underfoot.effort_of(bent)
      <= underfoot.effort_of(search_usual_then_finer(underfoot, ends, places))
  if not is_walked { return [step.from, step.to] }
  if step.to < step.from { bent.reversed() } else { bent }
}

// No way takes less effort than its length, so a step that's all trodden has no use for any.
fn of_use_along(underfoot: Ground, step: Leg, places: [Point]) -> List<Point> {
  claim every place in result { places.has(place) and is_on(step, place) }

  effort = underfoot.effort(step)
  places.filter(it => step.holds(it) and distance(step.from, it) + distance(it, step.to) < effort)
}

// Counts what a way runs into. A barred step outweighs any number of hops and near misses.
fn trouble(underfoot: Ground, way: [Point]) -> Int {
  legs_of(way).sum(step => if underfoot.bars(step) { barred } else { underfoot.upsets(step) })
}
