// Where things go in the picture. It's drawn in the rules' own units, with the buildings outside
// the square's edges.
import ../rules/geometry { Leg, Point }
import ../rules/town { square_height, square_width }

pub const left = -600
pub const top = -800
pub const width = 5600
pub const height = 4100
pub const view_box = "{left} {top} {width} {height}"

// The walls stand this far behind the doorsteps.
pub const pavement = 110

pub fn percent_across(point: Point) -> F64 { F64(point.x - left) * 100.0 / F64(width) }

pub fn percent_down(point: Point) -> F64 { F64(point.y - top) * 100.0 / F64(height) }

pub fn line_through(points: [Point]) -> Text {
  if points.is_empty() { return "" }
  "M" + points.map(point => "{point.x} {point.y}").join("L")
}

// The leg, moved sideways to the right of whoever walks it.
pub fn shifted(leg: Leg, offset: Int) -> Leg {
  length = max(leg.length(), 1)
  (dx, dy) = ((leg.from.y - leg.to.y) * offset / length, (leg.to.x - leg.from.x) * offset / length)
  Leg(Point(leg.from.x + dx, leg.from.y + dy), Point(leg.to.x + dx, leg.to.y + dy))
}

// In degrees clockwise from east.
pub fn heading(leg: Leg) -> F64 {
  F64(leg.to.y - leg.from.y).atan2(F64(leg.to.x - leg.from.x)).to_degrees().round()
}

// The point under a pointer that's this share of the way across and down, if it's in the square.
pub fn point_under(across: F64, down: F64) -> Point? {
  x = left + (try (across * F64(width)).round().to_int())
  y = top + (try (down * F64(height)).round().to_int())
  if 0 <= x <= square_width and 0 <= y <= square_height { Point(x, y) } else { none }
}
