// Invents evenings that make good puzzles. It only proposes: fairness.stet and the solver decide.
import random { Rng }
import ./clues { Clue, clues_in, clues_of, least_turn }
import ./evening { Crossing, Evening, Trail, Van, parking_places, walk }
import ./facts { Fact }
import ./fairness { is_deducible, is_legible }
import ./geometry { distance, pace, turn_at }
import ./people { Person }
import ./solver { Evidence, castings, readings }
import ./town { Square }
import ./tracks { picture }

pub data Recipe { square: Square, cast: List<Person>, has_van: Bool = false }

// The evening is the only one that leaves its picture and agrees with the facts.
pub data Invention { evening: Evening, facts: List<Fact> }

// Makes one attempt. Most attempts come to nothing.
pub fn invent(recipe: Recipe, edit rng: Rng) -> Invention? {
  van = if recipe.has_van { some(park(recipe.square, edit rng)) } else { none }
  var trails = List<Trail>()
  for walker in running_order(recipe.cast, edit rng) {
    trails.push(try next_trail(recipe.square, van, trails, walker, edit rng))
  }

  real = Evening { crossings: trails.map(trail => trail.crossing), van }
  Recipe { square, cast, has_van } = recipe
  found = readings(Evidence { square, cast, has_van, tracks: picture(trails) })
  if not is_deducible(real, clues_of(square, van, trails), found) { return none }
  rivals = found.flat_map(reading => castings(reading)).filter(other => other != real)
  Invention { facts: try facts_against(rivals, true_facts(real), edit rng), evening: real }
}

fn park(square: Square, edit rng: Rng) -> Van {
  in_the_way = square.fixtures.flat_map(fixture => fixture.obstacle().corners)
  free = parking_places().filter(van => in_the_way.all(at => distance(at, van.center()) > 8 * pace))
  free[rng.below(free.size)]
}

// Pip and Otto only swerve once there are prints to shun, so they never come first or second.
fn running_order(cast: [Person], edit rng: Rng) -> List<Person> {
  var order: List<Person> = cast
  loop {
    rng.shuffle(edit order)
    is_otto_early = (order.find(:otto) else order.size) < (order.find(:felix) else 0)
    if not is_otto_early and not order[..2].any(who => who is :pip | :otto) { return order }
  }
}

fn next_trail(
  square: Square,
  van: Van?,
  earlier: [Trail],
  walker: Person,
  edit rng: Rng,
) -> Trail? {
  var choices = long_crossings(square, walker)
  for edit crossing in choices {
    if rng.below(2) == 0 { crossing = crossing.reversed() }
  }

  // Unused doors come first, so that the tracks spread over the whole square.
  rng.shuffle(edit choices)
  choices.sort_by(
    it => [it.from, it.to].all(shop => earlier.any(trail => trail.crossing.uses_door(shop)))
  )
  for crossing in choices {
    if earlier.any(trail => trail.crossing.has_doors_of(crossing)) { continue }
    trail = walk(square, van, earlier, crossing)
    if not turns_plainly(trail) or not is_legible(picture(earlier + [trail])) { continue }
    if earlier.is_empty() and van is none { return trail }
    if is_telling(walker, clues_in(square, van, earlier, trail)) { return trail }
  }

  none
}

fn long_crossings(square: Square, walker: Person) -> List<Crossing> {
  square.doors.flat_map(from => {
    square.doors
      .filter(to => to.side != from.side and from.point() < to.point())
      .filter(to => distance(from.point(), to.point()) >= 22 * pace)
      .map(to => Crossing(walker, from.shop, to.shop))
  })
}

fn turns_plainly(trail: Trail) -> Bool {
  points = trail.points
  for i in 2..points.size {
    if turn_at(points[i - 2], points[i - 1], points[i]) < least_turn * 2 / 3 { return false }
  }

  true
}

fn is_telling(walker: Person, found: [Clue]) -> Bool {
  found.any(clue => clue.cause is :shunned(_) or not (walker is :pip | :otto))
}

// Picks facts that rule out every rival, with none to spare.
fn facts_against(rivals: [Evening], take candidates: List<Fact>, edit rng: Rng) -> List<Fact>? {
  rng.shuffle(edit candidates)
  var chosen = List<Fact>(), left: List<Evening> = rivals
  for fact in candidates {
    before = left.size
    left.retain(rival => fact.holds(rival.crossings))
    if left.size < before { chosen.push(fact) }
  }

  if not left.is_empty() { return none }
  for fact in copy chosen {
    others = chosen.filter(other => other != fact)
    if not rivals.any(rival => others.all(it => it.holds(rival.crossings))) { chosen = others }
  }

  chosen
}

fn true_facts(real: Evening) -> List<Fact> {
  var all = List<Fact>()
  for crossing in real.crossings {
    Crossing { walker, from, to } = crossing
    all.extend([:left(walker, from), :entered(walker, to), :was_first(walker), :was_last(walker)])
    all.extend([:nobody_entered(from), :nobody_left(to)])
    for other in real.crossings {
      if other == crossing { continue }
      all.extend([:earlier(walker, other.walker), :just_before(walker, other.walker)])
      all.extend([:same_end(walker, other.walker), :never_used(walker, other.to)])
    }
  }

  all.filter(fact => fact.holds(real.crossings))
}
