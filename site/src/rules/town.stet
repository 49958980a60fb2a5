// The town's three squares, and the shops round them.
import ./geometry { Obstacle, Point, octagon, pace, rectangle }

pub const square_width = 44 * pace
pub const square_height = 28 * pace

pub fn is_in_square(point: Point) -> Bool {
  0 <= point.x <= square_width and 0 <= point.y <= square_height
}

pub fn is_clear_of_walls(point: Point) -> Bool {
  0 < point.x < square_width and 0 < point.y < square_height
}

pub table Shop | title: Str    | keeper: Str   | neon: Literal {
  noodles      | "Noodle Bar"  | "Mrs Lin"     | "#ff6b4a"
  pharmacy     | "Pharmacy"    | "Mr Okafor"   | "#3dffa2"
  dance        | "Dance Hall"  | "Madame Rosa" | "#ff5cd0"
  metro        | "Metro"       | "Stan"        | "#58b0ff"
  laundry      | "Laundry"     | "Mrs Kowal"   | "#4df3ff"
  bakery       | "Bakery"      | "Yusuf"       | "#ffc44d"
  barber       | "Barber"      | "Enzo"        | "#ff6b8b"
  records      | "Record Shop" | "Nico"        | "#b98aff"
  cinema       | "Cinema"      | "Miss Vale"   | "#ffc44d"
  hotel        | "Hotel"       | "Mr Pruitt"   | "#ff5c8a"
  florist      | "Florist"     | "Iris"        | "#7dff6b"
  baths        | "Baths"       | "Olga"        | "#4df3ff"
  pawnshop     | "Pawnshop"    | "Mr Greaves"  | "#ff9a4d"
  cafe         | "Café"        | "Luc"         | "#ff6b4a"
  books        | "Bookshop"    | "Miss Adler"  | "#58b0ff"
  toys         | "Toyshop"     | "Mr Tock"     | "#ff5cd0"
  arcade       | "Arcade"      | "Zed"         | "#b98aff"
  fish         | "Fish Bar"    | "Big Maud"    | "#4df3ff"
  jazz         | "Jazz Club"   | "Slim"        | "#ff9a4d"
  garage       | "Garage"      | "Rita"        | "#ffe14d"
  tailor       | "Tailor"      | "Mr Singh"    | "#ff5cd0"
  diner        | "Diner"       | "Dolores"     | "#ff6b6b"
  radios       | "Radio Shop"  | "Sparks"      | "#58b0ff"
  billiards    | "Billiards"   | "Chalky"      | "#3dffa2"
}

pub type Side = north | west | east | south

// `along` is how far the door is from the west or north end of its side, in paces.
pub data Door { key shop: Shop, side: Side, along: Int }

pub fn Door.new(shop: Shop, side: Side, along: Int) -> Door { Door { shop, side, along } }

pub fn Door.point(self) -> Point {
  match @side {
    :north => Point(@along * pace, 0)
    :south => Point(@along * pace, square_height)
    :west => Point(0, @along * pace)
    :east => Point(square_width, @along * pace)
  }
}

pub type Fixture = fountain(center: Point) | kiosk(center: Point)

// This is a little larger than the thing itself, since people leave room for their shoulders.
pub fn Fixture.obstacle(self) -> Obstacle {
  match self {
    :fountain(center) => octagon(center, 340)
    :kiosk(center) => rectangle(center, 280, 220)
  }
}

pub data Square { name: Text, doors: List<Door>, fixtures: List<Fixture> = [] }

pub fn Square.has(self, shop: Shop) -> Bool { @doors.any(door => door.shop == shop) }

pub fn Square.doorstep(self, shop: Shop) -> Point {
  door = @doors.first_where(door => door.shop == shop) else panic("the shop is on another square")
  door.point()
}

pub const lantern_square = Square {
  name: "Lantern Square",
  doors: [
    Door(:noodles, :north, 6), Door(:pharmacy, :north, 22), Door(:dance, :north, 38),
    Door(:metro, :west, 12), Door(:laundry, :east, 17),
    Door(:bakery, :south, 7), Door(:barber, :south, 20), Door(:records, :south, 35),
  ],
}

pub const fountain_court = Square {
  name: "Fountain Court",
  doors: [
    Door(:cinema, :north, 7), Door(:hotel, :north, 21), Door(:florist, :north, 36),
    Door(:baths, :west, 16), Door(:pawnshop, :east, 11),
    Door(:cafe, :south, 9), Door(:books, :south, 25), Door(:toys, :south, 38),
  ],
  fixtures: [:fountain(Point(2200, 1400))],
}

pub const old_market = Square {
  name: "Old Market",
  doors: [
    Door(:arcade, :north, 8), Door(:fish, :north, 23), Door(:jazz, :north, 37),
    Door(:garage, :west, 10), Door(:tailor, :east, 14),
    Door(:diner, :south, 5), Door(:radios, :south, 22), Door(:billiards, :south, 37),
  ],
  fixtures: [:kiosk(Point(1300, 2100))],
}
