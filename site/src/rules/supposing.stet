// The snow that the tape measures over. This is never given a night, so it can't betray the answer.
import ./evening { Trail, Van, ground_between, obstacles_on, play }
import ./geometry { Point }
import ./ground { Ground }
import ./people { Person }
import ./theory { Theory }
import ./town { Square }

// `walker` is none for Nobody, who finds no trails.
pub data Setting { square: Square, walker: Person?, trails: List<Trail>, van: Van? }

pub fn Setting.new(square: Square, theory: Theory, walker: Person?) -> Setting {
  claim result.square == square and result.walker == walker and result.van == theory.van
  claim if walker is some(who) {
    result.trails == play(square, theory.evening_before(who))
  } else {
    result.trails.is_empty()
  }

  trails = walker.map(who => play(square, theory.evening_before(who))) else []
  Setting { square, walker, trails, van: theory.van }
}

// What the player has unticked.
pub type Omission = trail(Person) | van

// Nobody walks again, so the other trails stay where they were.
pub fn Setting.without(self, omitted: [Omission]) -> Setting {
  claim result.square == @square and result.walker == @walker
  claim every trail in result.trails { @trails.has(trail) }
  claim every trail in @trails {
    result.trails.has(trail) != omitted.has(:trail(trail.crossing.walker))
  }

  claim if omitted.has(:van) { result.van is none } else { result.van == @van }

  Setting {
    ..self,
    trails: @trails.filter(trail => not omitted.has(:trail(trail.crossing.walker))),
    van: if omitted.has(:van) { none } else { @van },
  }
}

pub fn Setting.ground_for(self, way: [Point]) -> Ground {
  // The replay's ground comes from the same function, given the walker's two doorsteps.
  claim if @walker is some(who) {
    result == ground_between(@square, @van, @trails, who, doors_at_ends(@square, way))
  }

  walker = @walker else return Ground { obstacles: obstacles_on(@square, @van), minds_walls: false }
  ground_between(@square, @van, @trails, walker, doors_at_ends(@square, way))
}

// These count as the walker's own.
fn doors_at_ends(square: Square, way: [Point]) -> List<Point> {
  claim every door in square.doors {
    result.has(door.point()) == (way.first() == door.point() or way.last() == door.point())
  }

  claim every end in result {
    any door in square.doors { door.point() == end }
  }

  ends: List<Point> = if way.is_empty() { [] } else { [way[0], way[way.size - 1]] }
  ends.filter(end => square.doors.any(door => door.point() == end))
}
