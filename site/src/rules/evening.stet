// Plays out an evening. The real one and the player's theory both go through `play`.
import ./geometry { Leg, Obstacle, Point, legs_of, pace, rectangle }
import ./ground { Ground }
import ./outlines { middles_of_outlines }
import ./people { Person, shuns }
import ./town { Shop, Square }
import ./walking { way_taken }

pub data Crossing { walker: Person, from: Shop, to: Shop }

pub fn Crossing.new(walker: Person, from: Shop, to: Shop) -> Crossing {
  Crossing { walker, from, to }
}

pub fn Crossing.reversed(self) -> Crossing { Crossing(@walker, @to, @from) }

pub fn Crossing.uses_door(self, shop: Shop) -> Bool { @from == shop or @to == shop }

pub fn Crossing.has_doors_of(self, other: Crossing) -> Bool {
  @uses_door(other.from) and @uses_door(other.to)
}

// Whether the two would leave the same trail in the same snow.
pub fn Crossing.looks_like(self, other: Crossing) -> Bool {
  @has_doors_of(other) and @walker.walks_like(other.walker)
}

// The van stands lengthwise from west to east, with its middle on a grid of two paces.
pub const parking_grid = 2 * pace
pub type ParkingColumn = Int where 4 <= it <= 18
pub type ParkingRow = Int where 3 <= it <= 11
pub data Van { column: ParkingColumn, row: ParkingRow }

pub fn Van.center(self) -> Point { Point(@column * parking_grid, @row * parking_grid) }

pub fn Van.obstacle(self) -> Obstacle { rectangle(@center(), 450, 250) }

pub fn Van.nearest(point: Point) -> Van {
  Van {
    column: ((point.x + parking_grid / 2) / parking_grid).clamp(4, 18),
    row: ((point.y + parking_grid / 2) / parking_grid).clamp(3, 11),
  }
}

pub fn parking_places() -> List<Van> {
  var places = List<Van>()
  for column in 4..=18 {
    for row in 3..=11 { places.push(Van { column, row }) }
  }

  places
}

// The crossings are in order, earliest first.
pub data Evening { crossings: List<Crossing>, van: Van? = none }

// `broken` has the stretches on which this walker was the first.
pub data Trail { crossing: Crossing, points: List<Point>, broken: List<Leg> }

pub fn Trail.length(self) -> Int { legs_of(@points).sum(leg => leg.length()) }

pub fn ground_for(square: Square, van: Van?, earlier: [Trail], crossing: Crossing) -> Ground {
  claim every fixture in square.fixtures { result.obstacles.has(fixture.obstacle()) }
  claim if van is some(parked) { result.obstacles.has(parked.obstacle()) }

  // Only Pip has prints to shun, and Otto once his brother has crossed.
  spec is_wary = crossing.walker == :pip
    or (crossing.walker == :otto and any trail in earlier { trail.crossing.walker == :felix })
  claim is_wary or (result.shunned.is_empty() and result.outline_middles.is_empty())

  ground_between(square, van, earlier, crossing.walker, doorsteps(square, crossing))
}

// The tape uses this too, for a way that needn't start or end at a door.
pub fn ground_between(
  square: Square,
  van: Van?,
  earlier: [Trail],
  walker: Person,
  own_doors: [Point],
) -> Ground {
  avoided = earlier.filter(trail => shuns(walker, trail.crossing.walker))
  shunned = prints_of(avoided)
  ends = avoided.flat_map(trail => doorsteps(square, trail.crossing))
  Ground {
    obstacles: obstacles_on(square, van),
    trodden: earlier.flat_map(trail => trail.broken),
    shunned,
    outline_middles: middles_of_outlines(shunned, own_doors, ends: ends),
  }
}

pub fn obstacles_on(square: Square, van: Van?) -> List<Obstacle> {
  var obstacles = square.fixtures.map(fixture => fixture.obstacle())
  if van is some(parked) { obstacles.push(parked.obstacle()) }
  obstacles
}

fn doorsteps(square: Square, crossing: Crossing) -> List<Point> {
  [square.doorstep(crossing.from), square.doorstep(crossing.to)]
}

// Where shunned trails run together they're listed once, since one hop clears them all.
fn prints_of(trails: [Trail]) -> List<Leg> {
  claim if trails.is_empty() { result.is_empty() }

  var prints = List<Leg>()
  for trail in trails {
    for leg in undirected_legs(trail.points) { prints.append(leg.without(prints)) }
  }

  prints
}

// These are the same whichever way the trail was walked, so its direction can't settle a tie.
fn undirected_legs(points: [Point]) -> List<Leg> {
  legs_of(points).map(leg => leg.undirected()).sorted()
}

pub fn walk(square: Square, van: Van?, earlier: [Trail], crossing: Crossing) -> Trail {
  claim result.crossing == crossing
  claim result.points.first() == square.doorstep(crossing.from)
  claim result.points.last() == square.doorstep(crossing.to)
  claim result.points == way_taken(
    ground_for(square, van, earlier, crossing),
    square.doorstep(crossing.from),
    square.doorstep(crossing.to),
  )

  underfoot = ground_for(square, van, earlier, crossing)
  points = way_taken(underfoot, square.doorstep(crossing.from), square.doorstep(crossing.to))
  broken = undirected_legs(points).flat_map(leg => leg.without(underfoot.trodden))
  Trail { crossing, points, broken }
}

// Everyone crosses once, over the snow as those before them left it.
pub fn play(square: Square, evening: Evening) -> List<Trail> {
  claim result.size == evening.crossings.size
  claim every i, trail in result {
    trail == walk(square, evening.van, result[..i], evening.crossings[i])
  }

  var trails = List<Trail>()
  for crossing in evening.crossings { trails.push(walk(square, evening.van, trails, crossing)) }

  trails
}
