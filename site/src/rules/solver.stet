// Finds every evening that would leave a given picture, by trying them all. It's given only what
// the player is shown.
import ./evening { Crossing, Evening, Trail, Van, parking_places, walk }
import ./people { Person }
import ./town { Shop, Square }
import ./tracks { Track, overlay }

pub data Evidence { square: Square, cast: List<Person>, has_van: Bool, tracks: List<Track> }

// Evenings that the snow can't tell apart are listed once: those that differ only in which way a
// trail was walked, or in which ordinary person walked it. `castings` gives the rest.
pub fn readings(evidence: Evidence) -> List<Evening> {
  possible_vans(evidence).flat_map(van => completions(evidence, van, []))
}

fn possible_vans(evidence: Evidence) -> List<Van?> {
  if not evidence.has_van { return [none] }
  parking_places()
    .filter(van => not evidence.tracks.any(track => van.obstacle().blocks(track.leg)))
    .map(van => some(van))
}

// Prints never vanish, so once a walker has strayed, no later one can put that right.
fn completions(evidence: Evidence, van: Van?, trails: [Trail]) -> List<Evening> {
  stretches = overlay(evidence.tracks, trails)
  if stretches.any(stretch => stretch.is_stray()) { return [] }
  if trails.size == evidence.cast.size {
    if stretches.any(stretch => stretch.is_unexplained()) { return [] }
    return [Evening { crossings: trails.map(trail => trail.crossing), van }]
  }

  next_crossings(evidence, trails).flat_map(crossing => {
    completions(evidence, van, trails + [walk(evidence.square, van, trails, crossing)])
  })
}

fn next_crossings(evidence: Evidence, trails: [Trail]) -> List<Crossing> {
  waiting = evidence.cast.filter(who => not trails.any(trail => trail.crossing.walker == who))
  stand_in = waiting.first_where(who => who.is_ordinary())
  shops = doors_with_prints_left(evidence, trails)
  var crossings = List<Crossing>()
  for walker in waiting {
    if walker.is_ordinary() and walker != stand_in { continue }
    for i, from in shops {
      for to in shops[i + 1..] { crossings.push(Crossing(walker, from, to)) }
    }
  }

  crossings
}

fn doors_with_prints_left(evidence: Evidence, trails: [Trail]) -> List<Shop> {
  evidence.square.doors.filter_map(door => {
    prints = evidence.tracks.filter(track => track.leg.holds(door.point())).sum(it => it.walkers)
    if prints > trails.count(trail => trail.crossing.uses_door(door.shop)) {
      door.shop
    } else {
      none
    }
  })
}

// Every way to deal the ordinary people onto their trails, with each trail walked either way.
pub fn castings(reading: Evening) -> List<Evening> {
  cast = reading.crossings.map(it => it.walker)
  var dealt: List<List<Crossing>> = [[]]
  for crossing in reading.crossings {
    walkers = cast.filter(who => who.walks_like(crossing.walker))
    dealt = dealt.flat_map(so_far => extensions(so_far, crossing, walkers))
  }

  dealt.map(crossings => Evening { crossings, van: reading.van })
}

fn extensions(so_far: [Crossing], next: Crossing, walkers: [Person]) -> List<List<Crossing>> {
  walkers.filter(who => not so_far.any(it => it.walker == who)).flat_map(walker => {
    crossing = Crossing { ..next, walker }
    [so_far + [crossing], so_far + [crossing.reversed()]]
  })
}
