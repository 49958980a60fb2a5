import ./evening { play }
import ./town { lantern_square }
import ./tracks { picture }

// Four doors are few enough to try every evening without the solver's shortcuts.
const corner = Square {
  name: "A corner",
  doors: lantern_square.doors.filter(door => door.shop is :noodles | :metro | :laundry | :records),
}

fn every_evening(square: Square, cast: [Person]) -> List<List<Crossing>> {
  if cast.is_empty() { return [[]] }
  var all = List<List<Crossing>>()
  for walker in cast {
    for rest in every_evening(square, cast.filter(other => other != walker)) {
      for from in square.doors {
        for to in square.doors {
          if from != to { all.push([Crossing(walker, from.shop, to.shop)] + rest) }
        }
      }
    }
  }

  all
}

fn expect_same_as_brute_force(square: Square, cast: List<Person>) {
  var by_picture = Map<List<Track>, List<Evening>>()
  for crossings in every_evening(square, cast) {
    tried = Evening { crossings }
    by_picture.get_or_insert(picture(play(square, tried)), []).push(tried)
  }

  for shown, expected in by_picture {
    evidence = Evidence { square, cast, has_van: false, tracks: shown }
    found = readings(evidence).flat_map(reading => castings(reading))
    expect found.size == expected.size and expected.all(it => found.has(it))
  }
}

test "the solver finds just the evenings that brute force does, with a child about" {
  set_time_limit(5m)
  expect_same_as_brute_force(corner, [:ada, :bruno, :pip])
}

test "the solver finds just the evenings that brute force does, with the brothers about" {
  set_time_limit(5m)
  expect_same_as_brute_force(corner, [:ada, :otto, :felix])
}

test "the solver finds just the evenings that brute force does, where people can pass a door" {
  set_time_limit(5m)
  doors = lantern_square.doors.filter(door => door.side == :north or door.shop == :laundry)
  expect_same_as_brute_force(Square { name: "A wall", doors }, [:ada, :bruno, :pip])
}

test "the solver finds the van from the corners that were turned" {
  real = Evening {
    crossings: [Crossing(:ada, :pharmacy, :barber)],
    van: Van { column: 11, row: 7 },
  }

  shown = picture(play(lantern_square, real))
  expect readings(Evidence { square: lantern_square, cast: [:ada], has_van: true, tracks: shown })
    == [real]
}
