import random
import ./calendar { last_night, story_for }
import ./model { gap, gap_to, point_along }
import ./night { Night }
import ./pegs { pegs_at }
import ./pricing { measure }
import ./samples { drawn_evening, written_down }
import ./town { lantern_square }
import ./tracks { Track }

test "a peg within a pace of a track goes in its middle, and any other stays put" {
  track = Track { leg: Leg(Point(0, 1000), Point(4400, 1000)), walkers: 1 }
  evidence = Evidence { square: lantern_square, cast: [:ada], has_van: false, tracks: [track] }
  expect snap(evidence, [], [], Point(700, 1080)) == Point(700, 1000)
  expect snap(evidence, [], [], Point(700, 1120)) == Point(700, 1120)
}

test "a peg within half a pace of a corner goes on the nearest, even beside a track" {
  track = Track { leg: Leg(Point(0, 1000), Point(4400, 1000)), walkers: 1 }
  evidence = Evidence { square: lantern_square, cast: [:ada], has_van: false, tracks: [track] }
  corners = [Point(700, 1060), Point(760, 1060)]
  expect snap(evidence, corners, [], Point(670, 1020)) == Point(700, 1060)
  expect snap(evidence, corners, [], Point(669, 1020)) == Point(669, 1000)
  expect snap(evidence, corners, [], Point(735, 1060)) == Point(760, 1060)
}

test "a peg within half a pace of a trail goes on the nearest, before a track but not a corner" {
  track = Track { leg: Leg(Point(0, 1000), Point(4400, 1000)), walkers: 1 }
  evidence = Evidence { square: lantern_square, cast: [:ada], has_van: false, tracks: [track] }
  trails = [1120, 1060].map(y => Leg(Point(0, y), Point(4400, y)))
  for (clicked, pegged) in [(1009, 1000), (1010, 1060), (1095, 1120), (1170, 1120), (1171, 1171)] {
    expect snap(evidence, [], trails, Point(700, clicked)) == Point(700, pegged)
  }

  expect snap(evidence, [Point(740, 1060)], trails, Point(700, 1060)) == Point(740, 1060)
}

// On night 9, Bruno and Felix come before Pip, and Ada between her and Otto.
test "a trail that's shunned or unticked draws no peg, and Nobody has no trails" {
  story = story_for(9)
  theory = written_down(story.answer)
  expect legs_to_follow(Setting(story.square, theory, each(none, some(people.Person.pip))))
    .is_empty()
  otto = Setting(story.square, theory, :otto)
  [bruno, _, pip, ada] = otto.trails else panic("four people come before Otto")
  expect legs_to_follow(otto) == model.legs_in([bruno, pip, ada])
  expect legs_to_follow(otto.without([:trail(:pip)])) == model.legs_in([bruno, ada])
}

// A click that's up to a third of a pace across and down from somewhere along the leg.
fn click_on(leg: Leg, edit rng: random.Rng) -> Point {
  Point { x, y } = point_along(leg, rng.float() * gap(leg.from, leg.to))
  Point(x + rng.below(67) - 33, y + rng.below(67) - 33)
}

test "in any theory, the tape between two clicks on a trail that a person may use is trodden" {
  set_time_limit(2m)
  number = each(1..=last_night)
  (story, evidence) = (story_for(number), Night(story_for(number)).evidence)
  var rng = random.new(number), compared = 0
  for proposed in List.filled_by(5, i => drawn_evening(story, 1000 * number + i)) {
    for crossing in proposed.crossings.filter(it => it.walker.is_ordinary()) {
      setting = Setting(story.square, written_down(proposed), crossing.walker)
      legs = model.legs_in(setting.trails)
      for leg in legs {
        clicks = List.filled_by(2, _ => click_on(leg, edit rng))

        // Such a click is meant for another trail as much as for this one.
        others = legs.filter(other => not model.are_in_line(leg, other))
        if clicks.any(click => others.any(it => gap_to(it, click) < gap_to(leg, click) + 4.0)) {
          continue
        }

        pegs = pegs_at(clicks.map(click => snap(evidence, [], legs_to_follow(setting), click)))
        if gap(pegs[0].at, pegs[1].at) < 50.0 { continue }
        compared += 1
        expect measure(setting, pegs).readings[0].footing == :trodden
      }
    }
  }

  expect compared > 0
}

test "a click in a landmark's ring pegs a corner only if that's close, and nearer" {
  (landmark, corners) = (Point(1000, 1000), [Point(1060, 1000)])
  expect snap_in_ring(landmark, corners, Point(1020, 1000)) == landmark
  expect snap_in_ring(landmark, corners, Point(1040, 1000)) == Point(1060, 1000)
  expect snap_in_ring(landmark, corners, Point(1060, 1060)) == landmark
}

test "only the corners of an outline that are in the square can be pegged" {
  expect corners_on([], [Point(600, 0)], [])
    == [Point(900, 123), Point(723, 300), Point(477, 300), Point(300, 123)]
}

expect nudged(Point(4380, 20), 1, 0) == Point(4400, 20)
expect nudged(Point(4380, 20), 0, -1) == Point(4380, 0)
