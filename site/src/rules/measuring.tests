import ./geometry { Leg }
import ./town { lantern_square }
import ./tracks { Track }

test "a peg within a pace of a track goes in its middle, and any other stays put" {
  track = Track { leg: Leg(Point(0, 1000), Point(4400, 1000)), walkers: 1 }
  evidence = Evidence { square: lantern_square, cast: [:ada], has_van: false, tracks: [track] }
  expect snap(evidence, [], Point(700, 1080)) == Point(700, 1000)
  expect snap(evidence, [], Point(700, 1120)) == Point(700, 1120)
}

test "a peg within half a pace of a corner goes on the nearest, even beside a track" {
  track = Track { leg: Leg(Point(0, 1000), Point(4400, 1000)), walkers: 1 }
  evidence = Evidence { square: lantern_square, cast: [:ada], has_van: false, tracks: [track] }
  corners = [Point(700, 1060), Point(760, 1060)]
  expect snap(evidence, corners, Point(670, 1020)) == Point(700, 1060)
  expect snap(evidence, corners, Point(669, 1020)) == Point(669, 1000)
  expect snap(evidence, corners, Point(735, 1060)) == Point(760, 1060)
}

test "a click in a landmark's ring pegs a corner only if that's close, and nearer" {
  (landmark, corners) = (Point(1000, 1000), [Point(1060, 1000)])
  expect snap_in_ring(landmark, corners, Point(1020, 1000)) == landmark
  expect snap_in_ring(landmark, corners, Point(1040, 1000)) == Point(1060, 1000)
  expect snap_in_ring(landmark, corners, Point(1060, 1060)) == landmark
}

test "only the corners of an outline that are in the square can be pegged" {
  expect corners_on([], [Point(600, 0)], [])
    == [Point(900, 123), Point(723, 300), Point(477, 300), Point(300, 123)]
}

expect nudged(Point(4380, 20), 1, 0) == Point(4400, 20)
expect nudged(Point(4380, 20), 0, -1) == Point(4380, 0)
