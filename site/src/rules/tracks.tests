import ./evening { Crossing }

fn trail(corners: [(Int, Int)]) -> Trail {
  points = corners.map(((x, y)) => Point(x, y))
  Trail { crossing: Crossing(:ada, :metro, :laundry), points, broken: [] }
}

fn counts(stretches: [Stretch]) -> List<(Int, Int, Int, Int)> {
  stretches.map(it => (it.leg.from.x, it.leg.to.x, Int(it.real), Int(it.replayed)))
}

const straight = trail([(0, 0), (1000, 0)])
const joining = trail([(900, 500), (700, 0), (300, 0), (100, 500)])

test "a trail is split where another joins it, and the shared part counts twice" {
  expect counts(overlay(picture([straight, joining]), []))
    == [(0, 300, 1, 0), (100, 300, 1, 0), (300, 700, 2, 0), (700, 900, 1, 0), (700, 1000, 1, 0)]
}

test "the picture doesn't depend on the order of the trails" {
  expect picture([straight, joining]) == picture([joining, straight])
}

test "a replay that cuts across is stray, and leaves the bend unexplained" {
  stretches = overlay(picture([straight, joining]), [straight, trail([(100, 500), (900, 500)])])
  expect counts(stretches.filter(it => it.is_stray())) == [(100, 900, 0, 1)]
  expect counts(stretches.filter(it => it.is_unexplained()))
    == [(100, 300, 1, 0), (300, 700, 2, 1), (700, 900, 1, 0)]
}

test "one walker too many on a real track is stray" {
  stretches = overlay(picture([straight]), [straight, straight])
  expect counts(stretches.filter(it => it.is_stray())) == [(0, 1000, 1, 2)]
}
