import ./calendar { last_night, story_for }
import ./evening { Crossing, play }
import ./geometry { Point }
import ./model { gap, gap_to, legs_in, point_along }
import ./samples { drawn_evening, points_at }

fn trail(corners: [(Int, Int)]) -> Trail {
  Trail { crossing: Crossing(:ada, :metro, :laundry), points: points_at(corners), broken: [] }
}

fn counts(stretches: [Stretch]) -> List<(Int, Int, Int, Int)> {
  stretches.map(it => (it.leg.from.x, it.leg.to.x, Int(it.real), Int(it.replayed)))
}

const straight = trail([(0, 0), (1000, 0)])
const joining = trail([(900, 500), (700, 0), (300, 0), (100, 500)])

test "a trail is split where another joins it, and the shared part counts twice" {
  expect counts(overlay(picture([straight, joining]), []))
    == [(0, 300, 1, 0), (100, 300, 1, 0), (300, 700, 2, 0), (700, 900, 1, 0), (700, 1000, 1, 0)]
}

test "the picture doesn't depend on the order of the trails" {
  expect picture([straight, joining]) == picture([joining, straight])
}

test "a replay that cuts across is stray, and leaves the bend unexplained" {
  stretches = overlay(picture([straight, joining]), [straight, trail([(100, 500), (900, 500)])])
  expect counts(stretches.filter(it => it.is_stray())) == [(100, 900, 0, 1)]
  expect counts(stretches.filter(it => it.is_unexplained()))
    == [(100, 300, 1, 0), (300, 700, 2, 1), (700, 900, 1, 0)]
}

test "one walker too many on a real track is stray" {
  stretches = overlay(picture([straight]), [straight, straight])
  expect counts(stretches.filter(it => it.is_stray())) == [(0, 1000, 1, 2)]
}

// A spot at every half pace of these legs, but none where they fork, cross or all but touch.
fn spots_on(legs: [Leg]) -> List<Point> {
  var spots = List<Point>()
  for leg in legs {
    var along = 25.0
    while along < gap(leg.from, leg.to) {
      (behind, spot, ahead) =
        (point_along(leg, along - 15.0), point_along(leg, along), point_along(leg, along + 15.0))
      is_plain = legs.all(other => {
        gap_to(other, spot) > 12.0
          or (model.are_in_line(leg, other)
            and max(gap_to(other, behind), gap_to(other, ahead)) < 4.0)
      })

      if is_plain { spots.push(spot) }
      along += 50.0
    }
  }

  spots
}

fn walkers_at(trails: [Trail], spot: Point) -> Int {
  trails.count(it => legs_in([it]).any(leg => gap_to(leg, spot) < 8.0))
}

test "at any spot, the picture and the comparison have as many walkers as went over it" {
  set_time_limit(2m)
  number = each(1..=last_night)
  story = story_for(number)
  real = play(story.square, story.answer)
  shown = picture(real)
  var checked = 0.0, walked = 0.0
  for seed in 0..10 {
    replay = play(story.square, drawn_evening(story, 100 * number + seed))
    stretches = overlay(shown, replay)
    spots = spots_on(legs_in(real + replay))
    checked += F64(spots.size) * 50.0
    walked += legs_in(real + replay).sum(leg => gap(leg.from, leg.to))
    for spot in spots {
      counted = (walkers_at(real, spot), walkers_at(replay, spot))
      expect stretches.filter(it => gap_to(it.leg, spot) < 8.0).map(it => (it.real, it.replayed))
        == [counted]
      expect shown.filter(it => gap_to(it.leg, spot) < 8.0).sum(it => it.walkers) == counted.0
    }

    expect overlay(picture(replay), replay).all(it => it.real == it.replayed)
  }

  expect checked > 0.9 * walked
}
