import ./town { fountain_court, lantern_square, old_market }

const diagonal = Crossing(:felix, :metro, :laundry)

fn last_way(crossings: List<Crossing>, van: Van? = none) -> List<Point> {
  trails = play(lantern_square, Evening { crossings, van })
  trails[trails.size - 1].points
}

test "whoever comes second bends, and whoever comes first doesn't" {
  other = Crossing(:ada, :noodles, :laundry)
  expect last_way([other]).size == 2
  expect last_way([diagonal, other]).size == 3
}

test "Pip passes up a trail that anyone else would join" {
  expect last_way([diagonal, Crossing(:pip, :noodles, :laundry)]).size == 2
}

test "Otto joins a stranger's trail, but not once his brother has used it" {
  (stranger, otto) = (Crossing(:ada, :metro, :laundry), Crossing(:otto, :noodles, :laundry))
  expect last_way([stranger, otto]).size == 3
  expect last_way([stranger, diagonal, otto]).size == 2
}

test "the van is walked round" {
  way = last_way([diagonal], van: Van { column: 11, row: 8 })
  expect way == [Point(0, 1200), Point(2650, 1350), Point(4400, 1700)]
}

expect Van.nearest(Point(2290, 1310)) == Van { column: 11, row: 7 }
expect Van.nearest(Point(-500, 9000)) == Van { column: 4, row: 11 }

test "every parking place is listed" (van: Van) { expect parking_places().has(van) }

type DoorNumber = Int where 0 <= it <= 7
data Plan { walker: Person, from: DoorNumber, to: DoorNumber }

fn evening_of(square: Square, plans: [Plan], van: Van?) -> Evening {
  var crossings = List<Crossing>()
  for plan in plans {
    if plan.from == plan.to or crossings.any(other => other.walker == plan.walker) { continue }
    crossings.push(Crossing(plan.walker, square.doors[plan.from].shop, square.doors[plan.to].shop))
  }

  Evening { crossings, van }
}

const squares = [lantern_square, fountain_court, old_market]

test "nobody walks through anything, or in prints they shun" (
  which: u8,
  plans: [Plan; 9],
  van: Van?,
) {
  square = squares[which % 3]
  trails = play(square, evening_of(square, plans, van))
  for i, trail in trails {
    underfoot = ground_for(square, van, trails[..i], trail.crossing)
    expect legs_of(trail.points).all(leg => not underfoot.bars(leg))
    for earlier in trails[..i] {
      pair = (trail.crossing.walker, earlier.crossing.walker)
      if pair.0 != :pip and pair != (:otto, :felix) { continue }
      for leg in legs_of(trail.points) {
        expect legs_of(earlier.points)
          .all(prints => not prints.covers(leg) and not leg.covers(prints))
      }
    }
  }
}

test "a trail doesn't show which way it was walked" (
  which: u8,
  plans: [Plan; 9],
  van: Van?,
  turned: u8,
) {
  square = squares[which % 3]
  forward = evening_of(square, plans, van)
  var backward = copy forward
  for i, crossing in forward.crossings {
    if (turned >> i) & 1 == 1 { backward.crossings[i] = crossing.reversed() }
  }

  others = play(square, backward)
  for i, trail in play(square, forward) {
    expect others[i].points == trail.points or others[i].points == trail.points.reversed()
  }
}
