import ../rules/evening { Crossing }

test "prints follow the trail round its bend, after those of everyone earlier" {
  crossing = Crossing(:ada, :metro, :barber)
  earlier = Trail { crossing, points: [Point(0, 2000), Point(1000, 2000)], broken: [] }
  trail = Trail { crossing, points: [Point(0, 0), Point(200, 0), Point(200, 200)], broken: [] }
  expect prints_of(trail, [earlier]) == [
    Print { along: 1000, at: Point(50, -14), degrees: 0.0 },
    Print { along: 1100, at: Point(150, 14), degrees: 0.0 },
    Print { along: 1200, at: Point(214, 50), degrees: 90.0 },
    Print { along: 1300, at: Point(186, 150), degrees: 90.0 },
  ]
}
