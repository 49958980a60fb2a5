// What the snow shows: tracks, and how many people walked each. It doesn't show who they were,
// which way they went, or which tracks make up one person's trail.
import ./evening { Trail }
import ./geometry { Leg, Point, distance, legs_of }
import ./ground { distinct }

// Anything shorter than this is left over from rounding.
const sliver = 10

pub data Track { key leg: Leg, walkers: Int }

pub fn picture(trails: [Trail]) -> List<Track> {
  legs = all_legs(trails)
  pieces(legs).map(piece => Track { leg: piece, walkers: legs.count(leg => leg.covers(piece)) })
}

// How many people walked a stretch in the picture, and how many do in a replay.
pub data Stretch { key leg: Leg, real: Int, replayed: Int }

pub fn Stretch.is_stray(self) -> Bool { @replayed > @real }

pub fn Stretch.is_unexplained(self) -> Bool { @replayed < @real }

pub fn overlay(shown: [Track], replay: [Trail]) -> List<Stretch> {
  replayed = all_legs(replay)
  pieces(shown.map(track => track.leg) + replayed).map(piece => {
    Stretch {
      leg: piece,
      real: shown.first_where(track => track.leg.covers(piece))?.walkers else 0,
      replayed: replayed.count(leg => leg.covers(piece)),
    }
  })
}

fn all_legs(trails: [Trail]) -> List<Leg> {
  trails.flat_map(trail => legs_of(trail.points).map(leg => leg.undirected()))
}

// Cuts each leg wherever another one ends on it.
fn pieces(legs: [Leg]) -> List<Leg> {
  cuts = distinct(legs.flat_map(leg => [leg.from, leg.to]))
  distinct(legs.flat_map(leg => split(leg, cuts)))
}

fn split(leg: Leg, cuts: [Point]) -> List<Leg> {
  points = cuts.filter(cut => leg.holds(cut)).sorted_by(cut => distance(leg.from, cut))
  legs_of(points).filter(piece => piece.length() >= sliver).map(piece => piece.undirected())
}
