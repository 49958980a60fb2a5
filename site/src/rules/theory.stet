// The player's account of an evening, which may be half finished.
import json { Json }
import ./evening { Crossing, Evening, Van }
import ./facts { nobody_crosses_twice }
import ./people { Person, are_all_different }
import ./solver { Evidence }
import ./town { Shop }

pub type End = from | to

pub fn End.opposite(self) -> End {
  if self == :from { :to } else { :from }
}

pub data Guess { key walker: Person, from: Shop? = none, to: Shop? = none }
Guess is Json

pub fn Guess.door(self, end: End) -> Shop? {
  if end == :from { @from } else { @to }
}

pub fn Guess.crossing(self) -> Crossing? { Crossing(@walker, try @from, try @to) }

fn Guess.turned_round(self) -> Guess { Guess { walker: @walker, from: @to, to: @from } }

// The door that's already at the other end can't be chosen.
fn Guess.with_door(self, end: End, shop: Shop?) -> Guess {
  if shop is not none and @door(end.opposite()) == shop { return self }
  if end == :from { Guess { ..self, from: shop } } else { Guess { ..self, to: shop } }
}

// The end that the player is asked to point at. A finished walk starts over.
pub fn Guess.next_end(self) -> End {
  if @from is not none and @to is none { :to } else { :from }
}

fn Guess.pointed_at(self, shop: Shop) -> Guess {
  // The door goes where it was asked for, unless it's being taken back.
  claim result.door(@next_end()) == shop or (@from == shop and @to is none)

  // Only starting over loses any other door.
  claim every end: End {
    if @crossing() is none and @door(end) is some(other) and other != shop {
      result.door(end) == other
    }
  }

  match (@from, @to) {
    (some(from), none) if from == shop => Guess { ..self, from: none }
    (some(_), none) => Guess { ..self, to: shop }
    (none, some(to)) if to != shop => Guess { ..self, from: shop }
    else => Guess { walker: @walker, from: shop }
  }
}

// The guesses are in order, earliest first.
pub type Theory { pub readonly guesses: List<Guess>, pub van: Van? = none }
  // Nobody goes in at the door that they came out of.
  claim every guess in @guesses { guess.from is none or guess.from != guess.to }

pub Theory is Json

pub fn Theory.new(cast: [Person]) -> Theory {
  claim result.walkers() == cast

  Theory { guesses: cast.map(walker => Guess { walker }) }
}

fn Theory.walkers(self) -> List<Person> { @guesses.map(guess => guess.walker) }

pub fn Theory.set_door(edit self, walker: Person, end: End, shop: Shop?) {
  claim @walkers() == old @walkers()
  claim every i, guess in old @guesses { guess.walker == walker or @guesses[i] == guess }
  claim every guess in @guesses {
    guess.walker != walker
      or guess.door(end) == shop
      or (shop is not none and guess.door(end.opposite()) == shop)
  }

  claim every i, guess in old @guesses {
    @guesses[i].door(end.opposite()) == guess.door(end.opposite())
  }

  @guesses = @guesses.map(it => if it.walker == walker { it.with_door(end, shop) } else { it })
}

pub fn Theory.point_at_door(edit self, walker: Person, shop: Shop) {
  claim @walkers() == old @walkers()
  claim every i, guess in old @guesses {
    @guesses[i] == if guess.walker == walker { guess.pointed_at(shop) } else { guess }
  }

  @guesses = @guesses.map(it => if it.walker == walker { it.pointed_at(shop) } else { it })
}

pub fn Theory.turn_round(edit self, walker: Person) {
  claim @walkers() == old @walkers()

  @guesses = @guesses.map(it => if it.walker == walker { it.turned_round() } else { it })
}

pub fn Theory.move(edit self, walker: Person, place: Size) {
  // Nobody is lost or doubled, and everyone keeps their doors.
  claim is_permutation(@guesses, old @guesses)

  now = @guesses.find_where(guess => guess.walker == walker) else return
  moved = @guesses.remove(now)
  @guesses.insert(min(place, @guesses.size), moved)
}

// The two people trade trails. The trails keep their doors and their order.
pub fn Theory.trade(edit self, one: Person, other: Person) {
  claim @guesses.size == old @guesses.size
  claim every i, guess in old @guesses {
    @guesses[i] == Guess { ..guess, walker: traded(guess.walker, one, other) }
  }

  @guesses = @guesses.map(it => Guess { ..it, walker: traded(it.walker, one, other) })
}

fn traded(who: Person, one: Person, other: Person) -> Person {
  if who == one { other } else if who == other { one } else { who }
}

// Anyone who doesn't have both doors yet stays at home.
pub fn Theory.evening(self) -> Evening {
  claim result.van == @van
  claim if are_all_different(@walkers()) { nobody_crosses_twice(result.crossings) }

  // A finished theory is played just as it's written.
  claim if every guess in @guesses { guess.from is not none and guess.to is not none } {
    result.crossings.size == @guesses.size and every i, it in result.crossings {
      @guesses[i] == Guess { walker: it.walker, from: it.from, to: it.to }
    }
  }

  Evening { crossings: @guesses.filter_map(guess => guess.crossing()), van: @van }
}

// The evening up to this person's turn. They needn't have doors themselves.
pub fn Theory.evening_before(self, walker: Person) -> Evening {
  claim result.van == @van
  claim every place, guess in @guesses {
    if guess.walker == walker and are_all_different(@walkers()) {
      result.crossings == @guesses[..place].filter_map(above => above.crossing())
    }
  }

  // While the night is changing, the tape can still be set to someone who isn't out.
  place = @guesses.find_where(guess => guess.walker == walker) else 0
  Evening { crossings: @guesses[..place].filter_map(guess => guess.crossing()), van: @van }
}

pub fn Theory.unfinished(self) -> List<Guess> { @guesses.filter(guess => guess.crossing() is none) }

// A saved theory may have been edited by hand, or be about a night that has since been rewritten.
pub fn Theory.suits(self, evidence: Evidence) -> Bool {
  claim if result { is_permutation(@walkers(), evidence.cast) }
  claim if result and are_all_different(evidence.cast) { are_all_different(@walkers()) }

  doors = @guesses.flat_map(guess => [guess.from, guess.to]).filter_map(door => door)
  @walkers().sorted_by(who => Int(who)) == evidence.cast
    and doors.all(shop => evidence.square.has(shop))
    and (evidence.has_van or @van is none)
}
