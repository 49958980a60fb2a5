// Inputs that the tests of several rules share. The page tests' steps are in ../helpers.tests.
import random
import ./evening { Crossing, Evening, parking_places }
import ./geometry { Leg, Point, legs_of }
import ./ground { Ground }
import ./night { Story }
import ./outlines { middles_of_outlines }
import ./theory { Theory }

pub fn points_at(pairs: [(Int, Int)]) -> List<Point> { pairs.map(((x, y)) => Point(x, y)) }

// Two doors that face each other, and a line from wall to wall that's five paces south of them.
pub const west = Point(0, 1000)
pub const east = Point(4400, 1000)
pub const road = Leg(Point(0, 1500), Point(4400, 1500))

// The snow for someone who goes between those doors, and shuns this trail.
pub fn shunning(prints: [Point]) -> Ground {
  legs = legs_of(prints)
  Ground { trodden: legs, shunned: legs, outline_middles: middles_of_outlines(legs, [west, east]) }
}

// Anything that a player could propose for this night: any order, any doors and any parking place.
pub fn drawn_evening(story: Story, seed: Int) -> Evening {
  var rng = random.new(seed), crossings = List<Crossing>()
  for real in story.answer.crossings {
    doors = rng.sample(story.square.doors, 2)
    crossings.push(Crossing(real.walker, doors[0].shop, doors[1].shop))
  }

  rng.shuffle(edit crossings)
  van = rng.sample(parking_places(), 1)[0]
  Evening { crossings, van: story.answer.van.map(_ => van) }
}

// The notebook of a player who believes in this evening.
pub fn written_down(proposed: Evening) -> Theory {
  var theory = Theory(proposed.crossings.map(it => it.walker))
  for crossing in proposed.crossings {
    theory.set_door(crossing.walker, :from, crossing.from)
    theory.set_door(crossing.walker, :to, crossing.to)
  }

  theory.van = proposed.van
  theory
}
