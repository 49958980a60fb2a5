import test_tabs { BoundingBox, css, open_tab, wait }
import ../helpers { click_snow, write_rows }
import ../rules/calendar { last_night, story_for }
import ../rules/evening { play }
import ../rules/peg_placement { landmarks }
import ../rules/night { Night }
import ../rules/pegs { pegs_at }
import ../rules/pricing { measure }
import ../rules/samples { written_down }
import ../rules/supposing { Setting }

fn are_apart(boxes: [BoundingBox]) -> Bool {
  boxes.all(box => boxes.count(other => other.overlaps(box)) == 1)
}

test "on any real trail, no label covers another label or a ring" {
  set_time_limit(2m)
  story = story_for(each(1..=last_night))
  rings = landmarks(Night(story).evidence)
  for trail in play(story.square, story.answer) {
    setting = Setting(story.square, written_down(story.answer), trail.crossing.walker)
    readings = measure(setting, pegs_at(trail.points)).readings
    for scale in Scale.all {
      spots = label_spots(readings, rings, readings.map(it => it.leg), scale)
      boxes =
        List.filled_by(spots.size, i => Box { ..box_for(readings[i], scale), middle: spots[i] })
      expect boxes.all(box => boxes.count(other => other.overlaps(box)) == 1)
      expect boxes.all(box => rings.all(middle => not box.overlaps(Box {
        middle,
        across: 0,
        down: 0,
      })))
    }
  }
}

test "there's room for the largest label, even in a corner of the square" {
  corner = Point(each(0, square_width), each(0, square_height))
  marks =
    [Mark { upset: :hop, at: corner }] + List.filled(12, Mark { upset: :near_miss, at: corner })
  reading = Reading { leg: Leg(corner, corner), footing: :mixed, price: :paid(0, marks) }
  expect label_spots([reading], [], [], each(Scale.all)).size == 1
}

test "a very long tape still has a label for each leg" {
  way = List.filled_by(301, i => Point(14 * i, 2800 * (i % 2)))
  readings = measure(
    Setting(story_for(1).square, written_down(story_for(1).answer), :ada),
    pegs_at(way),
  ).readings
  spots = label_spots(readings, way, readings.map(it => it.leg), :narrow)
  expect spots.size == 300 and spots[0] == Point(7, 1400)
}

test "a near miss beside a hop slides along the tape, and the hop stays on its prints" {
  marks = [Mark { upset: :hop, at: Point(500, 0) }, Mark { upset: :near_miss, at: Point(520, 0) }]
  reading = Reading {
    leg: Leg(Point(0, 0), Point(1000, 0)),
    footing: :fresh,
    price: :paid(0, marks),
  }

  expect spread_marks([reading], :wide) == [marks[0], Mark { upset: :near_miss, at: Point(670, 0) }]
}

test "the tape is readable on the busiest night, on a phone and on a laptop" with test_tabs {
  set_time_limit(3m)
  tab = open_tab("/")
  tab.click("Night 9")
  write_rows(tab, [
    "Bruno: Noodle Bar to Barber",
    "Felix: Metro to Barber",
    "Pip: Metro to Record Shop",
    "Ada: Metro to Laundry",
    "Celeste: Bakery to Noodle Bar",
  ])
  click_snow(tab, 18.0, 22.0)
  for target in ["Hint", "Tape", "Keep the dashed way"] { tab.click(target) }
  tab.type("Measure as", "Otto")
  for (x, y) in [(44, 17), (29, 24), (22, 19), (15, 18), (13, 13), (11, 11), (9, 10), (6, 0)] {
    tab.press_in("Peg {x} across, {y} down", "enter")
  }

  for (width, height) in [(360, 740), (1280, 720), (1440, 900)] {
    tab.resize(width, height)
    wait(100ms)
    labels = tab.bounding_boxes(css(".reading"))
    expect labels.size == 7 and are_apart(labels)
    expect not tab.overflows_horizontally(css("html"))

    // The picture and the tape's last control can be seen together.
    (top, last) = (tab.bounding_box(css(".masthead")), tab.bounding_box("Start again"))
    expect last.y + last.height - top.y <= F64(height)
  }
}
