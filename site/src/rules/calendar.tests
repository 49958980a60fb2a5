import ./easiest { easiest_way }
import ./efforts { fresh_pace }
import ./evening { ground_for, play }
import ./geometry { Leg, Point }
import ./ground { Ground }
import ./turning_places { places_in_snow }

test "each invented night has exactly one answer, and reasoning reaches it" {
  set_time_limit(5m)
  stories.expect_fair(story_for(each(written.size + 1..=last_night)))
}

test "no two nights have the same picture" {
  pictures = List.filled_by(last_night, i => night.Night(story_for(i + 1)).evidence.tracks)
  expect Set.of(pictures).size == 40
}

test "what a night's opening says of who was out is true" {
  story = story_for(each(1..=last_night))
  (opening, cast) = (story.opening, story.answer.crossings.map(it => it.walker))
  for i, number in ["Two", "Three", "Four", "Five", "Six"] {
    if opening.contains("{number} people") or opening.contains("{number} trails") {
      expect cast.size == i + 2
    }
  }

  expect cast.has(:pip) == (opening.contains("Pip") or opening.contains("the child"))
  expect cast.has(:otto) == (opening.contains("Otto") or opening.contains("the brothers"))
  expect cast.has(:felix) == cast.has(:otto)
  expect (story.answer.van is not none) == opening.contains(" van ")
}

// Walkers consider only a short list of places to turn. This lets them turn at any whole pace of
// the square as well, as a player with the tape could.
fn least_effort(underfoot: Ground, from: Point, to: Point) -> Int {
  var stops: List<Point> = [from, to]
  stops.append(places_in_snow(underfoot))
  for x in 1..44 {
    for y in 1..28 {
      stop = Point(x * 100, y * 100)
      if not underfoot.shunned.any(prints => prints.holds(stop)) { stops.push(stop) }
    }
  }

  steps = stops.map(a => stops.map(b => underfoot.effort(Leg(a, b))))
  underfoot.effort_of(easiest_way(steps, 0, 1).map(stop => stops[stop]))
}

test "on no night could anyone have saved a quarter of a pace by turning somewhere else" {
  set_time_limit(15m)
  story = story_for(each(1..=last_night))
  trails = play(story.square, story.answer)
  for i, trail in trails {
    underfoot = ground_for(story.square, story.answer.van, trails[..i], trail.crossing)
    best = least_effort(underfoot, trail.points[0], trail.points[trail.points.size - 1])
    expect underfoot.effort_of(trail.points) - best < fresh_pace / 4
  }
}
