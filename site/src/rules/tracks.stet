// What the snow shows: tracks, and how many people walked each. It doesn't show who they were,
// which way they went, or which tracks make up one person's trail.
import ./evening { Trail }
import ./cutting { ends_of, is_cut_into, is_piece_of, pieces }
import ./geometry { Leg, is_on, legs_of }

pub data Track { key leg: Leg, walkers: Int }

// How many times these trails go along the whole of a piece.
spec fn walks_along(trails: [Trail], piece: Leg) -> Int {
  all_legs(trails).count(leg => leg.covers(piece))
}

pub fn picture(trails: [Trail]) -> List<Track> {
  claim is_cut_into(all_legs(trails), result.map(track => track.leg))
  claim every track in result { track.walkers == walks_along(trails, track.leg) }
  claim every track in result { track.walkers >= 1 }

  legs = all_legs(trails)
  parts = pieces(legs)

  // Each piece counts at least the leg that it was cut from.
  prove every piece in parts {
    any leg in legs { is_piece_of(leg, ends_of(legs), piece) }
  }

  prove every piece in parts {
    any leg in legs { is_on(leg, piece.from) and is_on(leg, piece.to) }
  }

  parts.map(piece => Track { leg: piece, walkers: legs.count(leg => leg.covers(piece)) })
}

// How many people walked a stretch in the picture, and how many do in a replay.
pub data Stretch { key leg: Leg, real: Int, replayed: Int }

pub fn Stretch.is_stray(self) -> Bool { @replayed > @real }

pub fn Stretch.is_unexplained(self) -> Bool { @replayed < @real }

pub fn overlay(shown: [Track], replay: [Trail]) -> List<Stretch> {
  claim is_cut_into(shown.map(track => track.leg) + all_legs(replay), result.map(it => it.leg))
  claim every stretch in result { stretch.replayed == walks_along(replay, stretch.leg) }
  claim every stretch in result { stretch.real == walkers_shown(shown, stretch.leg) }

  replayed = all_legs(replay)
  pieces(shown.map(track => track.leg) + replayed).map(piece => {
    Stretch {
      leg: piece,
      real: walkers_shown(shown, piece),
      replayed: replayed.count(leg => leg.covers(piece)),
    }
  })
}

fn walkers_shown(shown: [Track], piece: Leg) -> Int {
  claim (any track in shown { track.leg.covers(piece) and track.walkers == result })
    or (result == 0 and every track in shown { not track.leg.covers(piece) })

  shown.first_where(track => track.leg.covers(piece))?.walkers else 0
}

fn all_legs(trails: [Trail]) -> List<Leg> {
  claim result.size == trails.sum(trail => max(trail.points.size - 1, 0))
  claim every trail in trails {
    every i in 1..trail.points.size {
      result.has(Leg(trail.points[i - 1], trail.points[i]).undirected())
    }
  }

  trails.flat_map(trail => legs_of(trail.points).map(leg => leg.undirected()))
}
