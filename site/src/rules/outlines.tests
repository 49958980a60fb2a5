type Offset = Int where -700 <= it <= 700

test "a step is a near miss just when it enters the outline" (offsets: [Offset; 4]) {
  middle = Point(2000, 1000)
  [a, b, c, d] = offsets
  for from in [Point(2000 + a, 1000 + b)] + outline_round(middle).corners {
    for to in [Point(2000 + c, 1000 + d)] + outline_round(middle).corners {
      expect enters_outline(Leg(from, to), middle) == outline_round(middle).blocks(Leg(from, to))
    }

    // Any step from inside an outline is a near miss, even one that heads straight out.
    out = Leg(from, Leg(middle, from).point_at(2, 1))
    if from != middle {
      expect is_in_outline(from, middle) == enters_outline(out, middle)
    }
  }
}
