// Inputs that the tests of several rules share. The page tests' steps are in ../helpers.tests.
import random
import ./evening { Crossing, Evening, parking_places }
import ./geometry { Point }
import ./night { Story }
import ./theory { Theory }

pub fn points_at(pairs: [(Int, Int)]) -> List<Point> { pairs.map(((x, y)) => Point(x, y)) }

// Anything that a player could propose for this night: any order, any doors and any parking place.
pub fn drawn_evening(story: Story, seed: Int) -> Evening {
  var rng = random.new(seed), crossings = List<Crossing>()
  for real in story.answer.crossings {
    doors = rng.sample(story.square.doors, 2)
    crossings.push(Crossing(real.walker, doors[0].shop, doors[1].shop))
  }

  rng.shuffle(edit crossings)
  van = rng.sample(parking_places(), 1)[0]
  Evening { crossings, van: story.answer.van.map(_ => van) }
}

// The notebook of a player who believes in this evening.
pub fn written_down(proposed: Evening) -> Theory {
  var theory = Theory(proposed.crossings.map(it => it.walker))
  for crossing in proposed.crossings {
    theory.set_door(crossing.walker, :from, crossing.from)
    theory.set_door(crossing.walker, :to, crossing.to)
  }

  theory.van = proposed.van
  theory
}
