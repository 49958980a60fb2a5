// The townspeople, and whose prints each of them won't tread in.

pub table Person | title: Str | about: Str        | color: Literal {
  ada            | "Ada"      | "night nurse"     | "#5ef2ff"
  bruno          | "Bruno"    | "trombonist"      | "#ffc247"
  celeste        | "Celeste"  | "fortune teller"  | "#e2a3ff"
  dov            | "Dov"      | "postman"         | "#8dff8a"
  pip            | "Pip"      | "aged seven"      | "#fff86b"
  otto           | "Otto"     | "Felix's brother" | "#ff9d6e"
  felix          | "Felix"    | "Otto's brother"  | "#a9c4ff"
}

pub table shuns(walker: Person, earlier: Person) -> Bool {
  :pip  | _      => true
  :otto | :felix => true
  _     | _      => false
}

// Nothing in the snow can tell one ordinary walker from another.
pub fn Person.is_ordinary(self) -> Bool { not (self is :pip | :otto | :felix) }

pub fn Person.walks_like(self, other: Person) -> Bool {
  self == other or (@is_ordinary() and other.is_ordinary())
}

pub proof fn ordinary_people_are_alike(a: Person, b: Person, other: Person) {
  require a.is_ordinary() and b.is_ordinary()
  claim not shuns(a, other) and shuns(other, a) == shuns(other, b)
}

pub table habit(person: Person) -> Str? {
  :pip  => "Loves untouched snow, and shuns everyone's prints."
  :otto => "Shuns his brother's prints, but gladly uses anyone else's."
  else  => none
}

pub spec fn are_all_different(cast: [Person]) -> Bool {
  every later in 0..cast.size {
    every sooner in 0..later { cast[sooner] != cast[later] }
  }
}
