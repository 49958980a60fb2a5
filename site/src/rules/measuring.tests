import ./geometry { Leg }
import ./town { lantern_square }
import ./tracks { Track }

test "a peg within a pace of a track goes in its middle, and any other stays put" {
  track = Track { leg: Leg(Point(0, 1000), Point(4400, 1000)), walkers: 1 }
  evidence = Evidence { square: lantern_square, cast: [:ada], has_van: false, tracks: [track] }
  expect snap(evidence, Point(700, 1080)) == Point(700, 1000)
  expect snap(evidence, Point(700, 1120)) == Point(700, 1120)
}
