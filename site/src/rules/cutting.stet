// Cuts legs that overlap into pieces that don't, so that each piece has one count of walkers.
import ./geometry { Leg, Length, Point, distance, is_on, legs_of }
import ./lists { distinct }

// Anything shorter than this is left over from rounding.
const sliver = 10

// Nothing is lost, nothing is made up, and nothing is listed twice.
pub spec fn is_cut_into(legs: [Leg], parts: [Leg]) -> Bool {
  opaque
  (every leg in legs { is_all_there(leg, ends_of(legs), parts) })
    and (every part in parts {
      any leg in legs { is_piece_of(leg, ends_of(legs), part) }
    })
    and parts.all_distinct(part => part)
}

spec fn is_all_there(leg: Leg, cuts: [Point], parts: [Leg]) -> Bool {
  opaque
  every at in 0..leg.length() { is_there(leg, at, cuts, parts) }
}

// The place that's this far along the leg is between two cuts. The piece between those is listed,
// unless it's under a tenth of a pace.
spec fn is_there(leg: Leg, at: Int, cuts: [Point], parts: [Leg]) -> Bool {
  opaque
  any a in cuts {
    any b in cuts {
      is_on(leg, a)
        and is_on(leg, b)
        and distance(leg.from, a) <= at < distance(leg.from, b)
        and (distance(a, b) < 10 or parts.has(Leg(a, b).undirected()))
    }
  }
}

// The piece lies along the leg, and nobody joins or leaves in the middle of it.
pub spec fn is_piece_of(leg: Leg, cuts: [Point], piece: Leg) -> Bool {
  opaque
  (a, b) = (distance(leg.from, piece.from), distance(leg.from, piece.to))
  is_on(leg, piece.from) and is_on(leg, piece.to) and every cut in cuts {
    not (is_on(leg, cut) and min(a, b) < distance(leg.from, cut) < max(a, b))
  }
}

pub fn ends_of(legs: [Leg]) -> List<Point> {
  claim every leg in legs { result.has(leg.from) and result.has(leg.to) }
  claim every end in result {
    any leg in legs { end == leg.from or end == leg.to }
  }

  distinct(legs.flat_map(leg => [leg.from, leg.to]))
}

// Cuts each leg wherever another one ends on it.
pub fn pieces(legs: [Leg]) -> List<Leg> {
  claim is_cut_into(legs, result)

  cuts = ends_of(legs)
  all = legs.flat_map(leg => split(leg, cuts))
  parts = distinct(all)
  prove every leg in legs { is_all_there(leg, cuts, parts) } by {
    prove every part in split(leg, cuts) { all.has(part) }
    more_parts_lose_nothing(leg, cuts, split(leg, cuts), parts)
  }

  parts
}

fn split(leg: Leg, cuts: [Point]) -> List<Leg> {
  proved require cuts.has(leg.from) and cuts.has(leg.to)
  claim is_all_there(leg, cuts, result)
  claim every piece in result { is_piece_of(leg, cuts, piece) }

  points = cuts_along(leg, cuts)
  parts = pieces_between(points)

  spec marks = points.map(point => distance(leg.from, point))
  prove points.has(leg.from) and points.has(leg.to)

  // The cuts run from one end of the leg to the other, so any place is between two neighbors.
  prove marks[0] == 0 and marks[marks.size - 1] >= leg.length()
  prove every at in 0..leg.length() { is_there(leg, at, cuts, parts) } by {
    spec i = next_mark(marks, at)
    spec a = points[i - 1]
    spec b = points[i]
    prove cuts.has(a) and cuts.has(b) and is_on(leg, a) and is_on(leg, b)
    prove distance(leg.from, a) <= at < distance(leg.from, b)
    prove distance(a, b) < 10 or parts.has(Leg(a, b).undirected())
  }

  // They're in order, so no cut comes between two neighbors.
  prove every i in 1..points.size {
    is_piece_of(leg, cuts, Leg(points[i - 1], points[i]).undirected())
  } by {
    prove every point in points {
      distance(leg.from, point) <= distance(leg.from, points[i - 1])
        or distance(leg.from, points[i]) <= distance(leg.from, point)
    }
  }

  parts
}

fn pieces_between(points: [Point]) -> List<Leg> {
  claim every i in 1..points.size {
    distance(points[i - 1], points[i]) < 10
      or result.has(Leg(points[i - 1], points[i]).undirected())
  }

  claim every piece in result {
    any i in 1..points.size { piece == Leg(points[i - 1], points[i]).undirected() }
  }

  legs_of(points).filter(piece => piece.length() >= sliver).map(piece => piece.undirected())
}

fn cuts_along(leg: Leg, cuts: [Point]) -> List<Point> {
  claim every point in result { cuts.has(point) and is_on(leg, point) }
  claim every cut in cuts {
    if is_on(leg, cut) { result.has(cut) }
  }

  claim every j in 0..result.size {
    every i in 0..j {
      distance(leg.from, result[i]) <= distance(leg.from, result[j])
    }
  }

  cuts.filter(cut => leg.holds(cut)).sorted_by(cut => distance(leg.from, cut))
}

// Which of the marks is the first that's past `at`.
spec fn next_mark(marks: [Length], at: Int) -> Int {
  require marks.size > 0 and marks[0] <= at < marks[marks.size - 1]
  claim 0 < result < marks.size and marks[result - 1] <= at < marks[result]

  marks.find_where(mark => mark > at) else 0
}

proof fn more_parts_lose_nothing(leg: Leg, cuts: [Point], few: [Leg], more: [Leg]) {
  require is_all_there(leg, cuts, few) and every part in few { more.has(part) }
  claim is_all_there(leg, cuts, more)
}
