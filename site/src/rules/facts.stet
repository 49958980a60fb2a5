// What a shopkeeper can vouch for.
import ./evening { Crossing }
import ./people { Person }
import ./town { Shop }

pub type Fact =
  | left(Person, Shop)
  | entered(Person, Shop)
  | never_used(Person, Shop)
  | nobody_left(Shop)
  | nobody_entered(Shop)
  | was_first(Person)
  | was_last(Person)
  | earlier(Person, Person)
  | just_before(Person, Person)
  | same_end(Person, Person)

pub fn Fact.holds(self, crossings: [Crossing]) -> Bool {
  match self {
    :left(who, shop) => crossings.any(it => it.walker == who and it.from == shop)
    :entered(who, shop) => crossings.any(it => it.walker == who and it.to == shop)
    :never_used(who, shop) => not crossings.any(it => it.walker == who and it.uses_door(shop))
    :nobody_left(shop) => crossings.all(it => it.from != shop)
    :nobody_entered(shop) => crossings.all(it => it.to != shop)
    :was_first(who) => crossings.first()?.walker == who
    :was_last(who) => crossings.last()?.walker == who
    :earlier(a, b) => places_apart(crossings, a, b) is some(gap) and gap > 0
    :just_before(a, b) => places_apart(crossings, a, b) == 1
    :same_end(a, b) =>
      crossings.any(it => it.walker == a and Fact.entered(b, it.to).holds(crossings))
  }
}

fn places_apart(crossings: [Crossing], a: Person, b: Person) -> Int? {
  place_of_a = try crossings.find_where(it => it.walker == a)
  place_of_b = try crossings.find_where(it => it.walker == b)
  place_of_b - place_of_a
}

// The notebook's wording, which says exactly what `holds` tests.
pub fn Fact.sentence(self) -> Text {
  match self {
    :left(who, shop) => "{who.title} set out from the {shop.title}."
    :entered(who, shop) => "{who.title} went into the {shop.title}."
    :never_used(who, shop) => "{who.title} didn't use the {shop.title} door."
    :nobody_left(shop) => "Nobody set out from the {shop.title}."
    :nobody_entered(shop) => "Nobody went into the {shop.title}."
    :was_first(who) => "{who.title} crossed first."
    :was_last(who) => "{who.title} crossed last."
    :earlier(a, b) => "{a.title} crossed some time before {b.title}."
    :just_before(a, b) => "{b.title} was the next to cross after {a.title}."
    :same_end(a, b) => "{a.title} and {b.title} went into the same door."
  }
}
