// The terms of the claims in pricing.stet, and their lemmas. None of this is ever run. It states
// the rules a second time on purpose, so that one slip can't change both the code and its claims.
import ./geometry { Leg, Point }
import ./ground { Ground }
import ./stretches { TapeStretch, join_up }

spec fn is_against_a_wall_off_trails(place: Point, underfoot: Ground) -> Bool {
  (place.x <= 0 or place.x >= 4400 or place.y <= 0 or place.y >= 2800)
    and every trail in underfoot.trodden { not trail.holds(place) }
}

pub spec fn may_turn_at(place: Point, underfoot: Ground, is_person: Bool) -> Bool {
  not underfoot.is_shunned(place)
    and not (is_person and is_against_a_wall_off_trails(place, underfoot))
}

pub spec fn is_walkable(way: [Point], underfoot: Ground, is_person: Bool) -> Bool {
  (every i in 1..way.size { not underfoot.bars(Leg(way[i - 1], way[i])) })
    and every i in 1..way.size - 1 { may_turn_at(way[i], underfoot, is_person) }
}

// The stretches' ways, laid end to end.
pub spec fn as_walked(parts: [TapeStretch]) -> [Point] {
  require join_up(parts)
  claim if parts.last() is some(last) { result.size >= 2 and result.last() == last.way.last() }

  last = parts.last() else return []
  if parts.size == 1 { return last.way }
  as_walked(parts[..parts.size - 1]) + last.way[1..]
}

pub proof fn efforts_add_up(way: [Point], next: [Point], underfoot: Ground) {
  require way.size >= 1 and next.size >= 1 and way[way.size - 1] == next[0]
  claim underfoot.whole_effort(way + next[1..])
    == underfoot.whole_effort(way) + underfoot.whole_effort(next)

  if next.size >= 2 { efforts_add_up(way, next[..next.size - 1], underfoot) }
}

pub proof fn walks_join(way: [Point], next: [Point], underfoot: Ground, is_person: Bool) {
  require way.size >= 2 and next.size >= 2 and way[way.size - 1] == next[0]
  claim is_walkable(way + next[1..], underfoot, is_person)
    == (is_walkable(way, underfoot, is_person)
      and may_turn_at(next[0], underfoot, is_person)
      and is_walkable(next, underfoot, is_person))
}
