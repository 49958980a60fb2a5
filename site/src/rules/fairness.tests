import ./clues { clues_of }
import ./evening { play }
import ./solver { Evidence, readings }
import ./town { lantern_square }
import ./tracks { picture }

fn tracks_of(legs: [(Int, Int, Int, Int)]) -> List<Track> {
  legs.map(((a, b, c, d)) => Track { leg: Leg(Point(a, b), Point(c, d)), walkers: 1 })
}

test "a plain fork is legible, and a stub, a sliver of a fork or a near miss isn't" {
  expect is_legible(tracks_of([(0, 0, 1000, 0), (0, 0, 1000, 600)]))
  expect not is_legible(tracks_of([(0, 0, 200, 0)]))
  expect not is_legible(tracks_of([(0, 0, 1000, 0), (0, 0, 1000, 200)]))
  expect not is_legible(tracks_of([(0, 0, 1000, 0), (500, 100, 500, 900)]))
}

fn can_deduce(walks: List<Crossing>) -> Bool {
  real = Evening { crossings: walks }
  trails = play(lantern_square, real)
  cast = walks.map(it => it.walker)
  evidence = Evidence { square: lantern_square, cast, has_van: false, tracks: picture(trails) }
  is_deducible(real, clues_of(lantern_square, none, trails), readings(evidence))
}

test "an evening is deducible only if some bend speaks of every trail" {
  (first, second) = (Crossing(:ada, :metro, :laundry), Crossing(:bruno, :noodles, :records))
  expect can_deduce([first, second])
  expect not can_deduce([first, second, Crossing(:dov, :pharmacy, :dance)])
}
