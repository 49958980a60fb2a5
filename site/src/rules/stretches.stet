// Cuts the tape into straight stretches, and finds how each of them would be walked.
import ./geometry { Leg, Point, is_on, legs_of }
import ./ground { Ground }
import ./pegs { Peg, turns_among, way_of }
import ./slight_bends { with_slight_bends }
import ./turning_places { Places, places_between }

// `legs` go from peg to peg, and each gets a label. `way` is what's walked. It passes over those
// pegs, and has the walker's own slightest bends. So none of those is lost along with a spare peg,
// and a spare peg can't add one.
pub data TapeStretch { legs: List<Leg>, way: List<Point>, is_supposed_trodden: Bool }

spec fn keeps_to(way: [Point], line: Leg) -> Bool {
  way.size >= 2
    and way[0] == line.from
    and way[way.size - 1] == line.to
    and every point in way { point == line.from or point == line.to or is_on(line, point) }
}

// Each stretch starts where the one before it ends.
pub spec fn join_up(stretches: [TapeStretch]) -> Bool {
  (every stretch in stretches { stretch.way.size >= 2 })
    and every i in 1..stretches.size { stretches[i - 1].way.last() == stretches[i].way.first() }
}

pub fn stretches_of(pegs: [Peg], underfoot: Ground) -> List<TapeStretch> {
  spec known = places_for(pegs, underfoot)
  spec ends = turns_among(pegs, underfoot, known)
  claim result.size == max(ends.size - 1, 0)
  claim every i, stretch in result {
    keeps_to(stretch.way, Leg(pegs[ends[i]].at, pegs[ends[i + 1]].at))
  }

  claim join_up(result)
  claim if every peg in pegs { not peg.is_trodden } {
    every stretch in result { not stretch.is_supposed_trodden }
  }

  places = places_for(pegs, underfoot)
  turns = turns_among(pegs, underfoot, places)
  List.filled_by(max(turns.size - 1, 0), i => {
    (first, last) = (turns[i], turns[i + 1])
    TapeStretch {
      legs: legs_of(way_of(pegs[first..last + 1])),
      way: with_slight_bends(underfoot, Leg(pegs[first].at, pegs[last].at), places),
      is_supposed_trodden: pegs[last].is_trodden,
    }
  })
}

// Where the replay would let someone turn, on their way between the tape's ends.
fn places_for(pegs: [Peg], underfoot: Ground) -> Places {
  if pegs.size < 2 { return Places {} }
  places_between(underfoot, Leg(pegs[0].at, pegs[pegs.size - 1].at).undirected())
}
