import ./clues { least_turn }
import ./efforts { in_paces }
import ./town { fountain_court, lantern_square, old_market }

const diagonal = Crossing(:felix, :metro, :laundry)

fn last_way(crossings: List<Crossing>, van: Van? = none) -> List<Point> {
  trails = play(lantern_square, Evening { crossings, van })
  trails[trails.size - 1].points
}

test "whoever comes second bends, and whoever comes first doesn't" {
  other = Crossing(:ada, :noodles, :laundry)
  expect last_way([other]).size == 2
  expect last_way([diagonal, other]).size == 3
}

test "Pip passes up a trail that anyone else would join" {
  expect last_way([diagonal, Crossing(:pip, :noodles, :laundry)]).size == 2
}

test "Otto joins a stranger's trail, but not once his brother has used it" {
  (stranger, otto) = (Crossing(:ada, :metro, :laundry), Crossing(:otto, :noodles, :laundry))
  expect last_way([stranger, otto]).size == 3
  expect last_way([stranger, diagonal, otto]).size == 2
}

test "the van is walked round" {
  way = last_way([diagonal], van: Van { column: 11, row: 8 })
  expect way == [Point(0, 1200), Point(2650, 1350), Point(4400, 1700)]
}

// The last walker's way, and how many paces it feels like.
fn last_walk(square: Square, crossings: List<Crossing>, van: Van? = none) -> Text {
  var trails = play(square, Evening { crossings, van })
  last = trails.pop() else panic("somebody has to cross")
  effort = ground_for(square, van, trails, last.crossing).effort_of(last.points)
  "{last.points.map(point => "{point.x},{point.y}").join(" ")} for {in_paces(effort)}"
}

const along_the_wall = Crossing(:ada, :noodles, :pharmacy)

test "a trail along a wall can be left at somebody else's door" {
  expect last_walk(lantern_square, [along_the_wall, Crossing(:bruno, :noodles, :laundry)])
    == "600,0 2200,0 4400,1700 for 35.8"
  expect last_walk(fountain_court, [
    Crossing(:ada, :cafe, :books), Crossing(:bruno, :cafe, :pawnshop),
  ]) == "900,2800 2500,2800 4400,1100 for 33.5"
}

test "a trail along a wall can be left between doors" {
  crossings = [Crossing(:celeste, :noodles, :dance), Crossing(:ada, :pharmacy, :metro)]
  expect last_walk(lantern_square, crossings) == "2200,0 700,0 0,1200 for 21.4"
}

test "a trail counts half for someone who carries straight on past its end" {
  crossings = [Crossing(:celeste, :radios, :diner), Crossing(:dov, :diner, :billiards)]
  expect last_walk(old_market, crossings) == "500,2800 3700,2800 for 23.5"
}

// After 17 trodden paces, Dov could go straight on for 15 fresh ones. It's easier to take 11.9 to
// Bruno's trail and 5.0 along it.
test "the end of a trail along a wall can lead on to another trail" {
  crossings = [
    Crossing(:bruno, :arcade, :billiards),
    Crossing(:celeste, :radios, :diner),
    Crossing(:ada, :garage, :billiards),
    Crossing(:dov, :diner, :billiards),
  ]
  van = Van { column: 17, row: 5 }
  earlier = play(old_market, Evening { crossings: crossings[..3], van })
  straight = Leg(Point(500, 2800), Point(3700, 2800))
  expect in_paces(ground_for(old_market, van, earlier, crossings[3]).effort(straight)) == "23.5"
  expect last_walk(old_market, crossings, van: van)
    == "500,2800 2200,2800 3337,2450 3700,2800 for 22.9"
}

// He has 16 paces trodden, 16 fresh, and one near miss.
test "a trail counts half for Otto right up to his brother's door" {
  crossings = [
    along_the_wall,
    Crossing(:felix, :pharmacy, :barber),
    Crossing(:otto, :noodles, :dance),
  ]
  expect last_walk(lantern_square, crossings) == "600,0 3800,0 for 44.0"
}

test "Felix's prints have no outline where he carried straight on" {
  trails = play(lantern_square, Evening {
    crossings: [along_the_wall, Crossing(:felix, :noodles, :dance)],
  })

  expect ground_for(lantern_square, none, trails, Crossing(:otto, :metro, :laundry)).outline_middles
    == [Point(600, 0), Point(3800, 0)]
}

test "a trail along a wall is passed up if it doesn't pay, and always by Pip" {
  expect last_walk(lantern_square, [along_the_wall, Crossing(:bruno, :metro, :laundry)])
    == "0,1200 4400,1700 for 44.3"
  crossings = [Crossing(:dov, :noodles, :pharmacy), Crossing(:pip, :noodles, :laundry)]
  expect last_walk(lantern_square, crossings) == "600,0 4400,1700 for 41.6"
}

test "Pip walks just beside a trail that passes both her doors" {
  crossings = [Crossing(:dov, :cafe, :toys), Crossing(:pip, :books, :toys)]
  expect last_walk(fountain_court, crossings) == "2500,2800 3183,2719 3800,2800 for 13.1"
}

test "Pip keeps clear of the door where a trail ends, even if it lay all along another" {
  crossings = [Crossing(:dov, :noodles, :dance), along_the_wall, Crossing(:pip, :noodles, :dance)]
  expect last_walk(lantern_square, crossings) == "600,0 2077,300 2323,300 3800,0 for 32.6"
}

// Bruno's trail joins Felix's at 18.3 across, 17.8 down.
test "Otto follows a trail until it's about to join his brother's" {
  crossings = [
    Crossing(:felix, :bakery, :dance), Crossing(:bruno, :laundry, :metro),
    Crossing(:otto, :metro, :records),
  ]
  expect last_walk(lantern_square, crossings) == "0,1200 1785,1760 3500,2800 for 49.4"
}

test "Otto can't use his brother's prints by edging into them very slowly" {
  crossings = [
    Crossing(:bruno, :dance, :records), Crossing(:felix, :noodles, :dance),
    Crossing(:otto, :dance, :pharmacy),
  ]
  expect last_way(crossings).any(point => point.y > pace / 2)
}

expect Van.nearest(Point(2290, 1310)) == Van { column: 11, row: 7 }
expect Van.nearest(Point(-500, 9000)) == Van { column: 4, row: 11 }

test "every parking place is listed" (van: Van) { expect parking_places().has(van) }

type DoorNumber = Int where 0 <= it <= 7
data Plan { walker: Person, from: DoorNumber, to: DoorNumber }

fn evening_of(square: Square, plans: [Plan], van: Van?) -> Evening {
  var crossings = List<Crossing>()
  for plan in plans {
    if plan.from == plan.to or crossings.any(other => other.walker == plan.walker) { continue }
    crossings.push(Crossing(plan.walker, square.doors[plan.from].shop, square.doors[plan.to].shop))
  }

  Evening { crossings, van }
}

const squares = [lantern_square, fountain_court, old_market]

test "nobody walks through anything, or in prints they shun" (
  which: u8,
  plans: [Plan; 9],
  van: Van?,
) {
  square = squares[which % 3]
  trails = play(square, evening_of(square, plans, van))
  for i, trail in trails {
    underfoot = ground_for(square, van, trails[..i], trail.crossing)
    expect legs_of(trail.points).all(leg => not underfoot.bars(leg))
    for earlier in trails[..i] {
      pair = (trail.crossing.walker, earlier.crossing.walker)
      if pair.0 != :pip and pair != (:otto, :felix) { continue }
      for leg in legs_of(trail.points) {
        expect legs_of(earlier.points)
          .all(prints => not prints.covers(leg) and not leg.covers(prints))
      }
    }
  }
}

fn visible_corners(way: [Point]) -> List<Point> {
  var found: List<Point> = [way[0], way[way.size - 1]]
  for i in 1..way.size - 1 {
    if geometry.turn_at(way[i - 1], way[i], way[i + 1]) >= least_turn { found.push(way[i]) }
  }

  found
}

test "every visible bend and end of a shunned trail has an outline, but for one's own doors" (
  which: u8,
  plans: [Plan; 9],
) {
  square = squares[which % 3]
  trails = play(square, evening_of(square, plans.filter(plan => plan.walker != :pip), none))
  (from, to) = (square.doors[3], square.doors[4])
  middles = ground_for(square, none, trails, Crossing(:pip, from.shop, to.shop)).outline_middles
  for point in trails.flat_map(trail => visible_corners(trail.points)) {
    expect middles.any(middle => geometry.distance(middle, point) < pace / 4)
      or point == from.point()
      or point == to.point()
  }
}

test "a trail doesn't show which way it was walked" (
  which: u8,
  plans: [Plan; 9],
  van: Van?,
  turned: u8,
) {
  square = squares[which % 3]
  forward = evening_of(square, plans, van)
  var backward = copy forward
  for i, crossing in forward.crossings {
    if (turned >> i) & 1 == 1 { backward.crossings[i] = crossing.reversed() }
  }

  others = play(square, backward)
  for i, trail in play(square, forward) {
    expect others[i].points == trail.points or others[i].points == trail.points.reversed()
  }
}

test "a very slight bend is followed alike, whichever way it was walked" {
  (felix, otto) = (Crossing(:felix, :dance, :noodles), Crossing(:otto, :dance, :noodles))
  pip = Crossing(:pip, :noodles, :dance)
  expect last_way([felix, pip, otto]) == last_way([felix, pip.reversed(), otto])
}
