// What a shopkeeper can vouch for.
import ./evening { Crossing }
import ./people { Person }
import ./town { Shop }

pub type Fact =
  | left(Person, Shop)
  | entered(Person, Shop)
  | never_used(Person, Shop)
  | nobody_left(Shop)
  | nobody_entered(Shop)
  | was_first(Person)
  | was_last(Person)
  | earlier(Person, Person)
  | just_before(Person, Person)
  | same_end(Person, Person)

pub spec data Meaning { sentence: Text, is_true: Bool }

// Each sentence, beside what a player would take it to say about an evening.
pub spec fn Fact.meaning(self, crossings: [Crossing]) -> Meaning {
  match self {
    :left(who, shop) => Meaning {
      sentence: "{who.title} set out from the {shop.title}.",
      is_true: any to: Shop { crossings.has(Crossing { walker: who, from: shop, to }) },
    }
    :entered(who, shop) => Meaning {
      sentence: "{who.title} went into the {shop.title}.",
      is_true: any from: Shop { crossings.has(Crossing { walker: who, from, to: shop }) },
    }
    :never_used(who, shop) => Meaning {
      sentence: "{who.title} didn't use the {shop.title} door.",
      is_true: every it in crossings {
        if it.walker == who { it.from != shop and it.to != shop }
      },
    }
    :nobody_left(shop) => Meaning {
      sentence: "Nobody set out from the {shop.title}.",
      is_true: not any it in crossings { it.from == shop },
    }
    :nobody_entered(shop) => Meaning {
      sentence: "Nobody went into the {shop.title}.",
      is_true: not any it in crossings { it.to == shop },
    }
    :was_first(who) => Meaning {
      sentence: "{who.title} crossed first.",
      is_true: is_turn_of(who, crossings, 0),
    }
    :was_last(who) => Meaning {
      sentence: "{who.title} crossed last.",
      is_true: is_turn_of(who, crossings, crossings.size - 1),
    }
    :earlier(a, b) => Meaning {
      sentence: "{a.title} crossed some time before {b.title}.",
      is_true: any turn, it in crossings {
        it.walker == b and any sooner in 0..turn { is_turn_of(a, crossings, sooner) }
      },
    }
    :just_before(a, b) => Meaning {
      sentence: "{b.title} was the next to cross after {a.title}.",
      is_true: any turn, it in crossings { it.walker == a and is_turn_of(b, crossings, turn + 1) },
    }
    :same_end(a, b) => Meaning {
      sentence: "{a.title} and {b.title} went into the same door.",
      is_true: any one in crossings {
        any other in crossings { one.walker == a and other.walker == b and one.to == other.to }
      },
    }
  }
}

spec fn is_turn_of(who: Person, crossings: [Crossing], turn: Int) -> Bool {
  0 <= turn < crossings.size and crossings[turn].walker == who
}

pub spec fn nobody_crosses_twice(crossings: [Crossing]) -> Bool {
  every later in 0..crossings.size {
    every sooner in 0..later { crossings[sooner].walker != crossings[later].walker }
  }
}

pub fn Fact.holds(self, crossings: [Crossing]) -> Bool {
  claim if nobody_crosses_twice(crossings) { result == @meaning(crossings).is_true }

  match self {
    :left(who, shop) => crossings.any(it => it.walker == who and it.from == shop)
    :entered(who, shop) => went_into(crossings, who, shop)
    :never_used(who, shop) => not crossings.any(it => it.walker == who and it.uses_door(shop))
    :nobody_left(shop) => crossings.all(it => it.from != shop)
    :nobody_entered(shop) => crossings.all(it => it.to != shop)
    :was_first(who) => crossings.first()?.walker == who
    :was_last(who) => crossings.last()?.walker == who
    :earlier(a, b) => places_apart(crossings, a, b) is some(gap) and gap > 0
    :just_before(a, b) => places_apart(crossings, a, b) == 1
    :same_end(a, b) => crossings.any(it => it.walker == a and went_into(crossings, b, it.to))
  }
}

fn went_into(crossings: [Crossing], who: Person, shop: Shop) -> Bool {
  crossings.any(it => it.walker == who and it.to == shop)
}

fn places_apart(crossings: [Crossing], a: Person, b: Person) -> Int? {
  place_of_a = try crossings.find_where(it => it.walker == a)
  place_of_b = try crossings.find_where(it => it.walker == b)
  place_of_b - place_of_a
}

// The notebook's wording.
pub fn Fact.sentence(self) -> Text {
  claim result == @meaning([]).sentence

  match self {
    :left(who, shop) => "{who.title} set out from the {shop.title}."
    :entered(who, shop) => "{who.title} went into the {shop.title}."
    :never_used(who, shop) => "{who.title} didn't use the {shop.title} door."
    :nobody_left(shop) => "Nobody set out from the {shop.title}."
    :nobody_entered(shop) => "Nobody went into the {shop.title}."
    :was_first(who) => "{who.title} crossed first."
    :was_last(who) => "{who.title} crossed last."
    :earlier(a, b) => "{a.title} crossed some time before {b.title}."
    :just_before(a, b) => "{b.title} was the next to cross after {a.title}."
    :same_end(a, b) => "{a.title} and {b.title} went into the same door."
  }
}
