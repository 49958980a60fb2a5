// Where the tape's labels and badges go, so that they don't hide each other or the pegs.
import ../rules/geometry { Leg, Point, distance, octagon, rectangle }
import ../rules/ground { Mark }
import ../rules/pricing { Reading }
import ../rules/tape_words { tallies }
import ../rules/town { square_height, square_width }

// How big things are in the picture's units, as tape_marks.css draws them. They take up more of a
// small picture.
pub table Scale | letter: Int | badge: Int {
  wide          | 92          | 150
  narrow        | 174         | 225
}

// A badge that would cover an earlier one slides along its leg. Hops come first.
pub fn spread_marks(readings: [Reading], scale: Scale) -> List<Mark> {
  var placed = List<Mark>()
  for reading in readings {
    (leg, length) = (reading.leg, max(reading.leg.length(), 1))
    for mark in reading.price.marks() {
      slid = [1, -1, 2, -2, 3, -3]
        .map(steps => distance(leg.from, mark.at) + steps * scale.badge)
        .map(reach => leg.point_at(reach.clamp(0, length), length))
      clear = ([mark.at] + slid).first_where(
        spot => placed.all(other => distance(other.at, spot) >= scale.badge * 9 / 10)
      )
      placed.push(Mark { ..mark, at: clear else mark.at })
    }
  }

  placed
}

// `across` and `down` are measured from the middle.
data Box { middle: Point, across: Int, down: Int }

fn Box.overlaps(self, other: Box) -> Bool {
  (@middle.x - other.middle.x).abs() < @across + other.across
    and (@middle.y - other.middle.y).abs() < @down + other.down
}

// The shopkeepers' buttons are just outside it.
fn Box.is_in_square(self) -> Bool {
  @across <= @middle.x <= square_width - @across and @down <= @middle.y <= square_height - @down
}

// The sizes are worked out in tenths of a letter's height, and allow for a wide font.
fn box_for(reading: Reading, scale: Scale) -> Box {
  lines = [copy reading.footing.words] + tallies(reading.price.marks())
  longest = lines.map(line => line.size).max() else 0
  (width, height) = if reading.price is :barred(_) {
    (68, 32)
  } else {
    (13 + max(longest * 9 / 2, 28), 18 + 8 * lines.size)
  }

  Box {
    middle: reading.leg.point_at(1, 2),
    across: width * scale.letter / 20,
    down: height * scale.letter / 20,
  }
}

// More labels than this can't be kept apart, and trying is slow. So older ones sit on their legs.
const most_arranged = 24

// Each label goes as near the middle of its leg as it can. Worst is to cover another label, then
// one of the `precious` places, and then one of the `lines`.
pub fn label_spots(
  readings: [Reading],
  precious: [Point],
  lines: [Leg],
  scale: Scale,
) -> List<Point> {
  spared = precious.map(middle => Box { middle, across: scale.badge / 2, down: scale.badge / 2 })
  var placed = List<Box>()
  for i, reading in readings {
    start = box_for(reading, scale)
    if readings.size - i > most_arranged {
      placed.push(start)
      continue
    }

    best = [2, 3, 4, 6, 8, 10]
      .flat_map(letters => ring_round(start.middle, letters * scale.letter))
      .map(middle => Box { ..start, middle })
      .filter(box => box.is_in_square())
      .min_by(box => {
        outline = rectangle(box.middle, box.across, box.down)
        distance(box.middle, start.middle) / 10
          + 1000 * placed.count(other => box.overlaps(other))
          + 100 * spared.count(other => box.overlaps(other))
          + 30 * lines.count(line => outline.blocks(line))
      })

    placed.push(best else panic("a leg's middle is in the square, so there's room beside it"))
  }

  placed.map(box => box.middle)
}

fn ring_round(middle: Point, reach: Int) -> List<Point> {
  octagon(middle, reach).corners + [(1, 0), (0, 1), (-1, 0), (0, -1)].map(
    ((x, y)) => Point(middle.x + x * reach, middle.y + y * reach)
  )
}
