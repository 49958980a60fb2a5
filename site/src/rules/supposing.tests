import ./calendar { last_night, story_for }
import ./evening { ground_for }
import ./samples { drawn_evening, written_down }

test "between their own doors, a person finds just the ground that they do in the replay" {
  set_time_limit(2m)
  number = each(1..=last_night)
  story = story_for(number)
  proposed = each(story.answer, drawn_evening(story, number))
  trails = play(story.square, proposed)
  for i, trail in trails {
    setting = Setting(story.square, written_down(proposed), trail.crossing.walker)
    expect setting.trails == trails[..i]
    expect setting.ground_for(trail.points)
      == ground_for(story.square, proposed.van, trails[..i], trail.crossing)
  }
}

test "rows without both doors leave no trail, and whoever measures needs none" {
  story = story_for(3)
  var theory = written_down(story.answer)
  theory.set_door(:ada, :to, none)
  theory.set_door(:bruno, :from, none)
  setting = Setting(story.square, theory, :bruno)
  expect setting.trails.map(it => it.crossing.walker) == [:dov, :celeste]
  expect setting.trails == play(story.square, theory.evening())
  expect Setting(story.square, theory, each(none, some(Person.dov))).trails.is_empty()
}

test "without the van, the trails still go round where it stood" {
  story = story_for(7)
  setting = Setting(story.square, written_down(story.answer), :celeste)
  vanless = setting.without([:van])
  expect vanless.trails.map(it => it.points)
    == [[Point(3700, 2800), Point(2850, 1550), Point(800, 0)]]
  expect vanless.ground_for([]).obstacles == [story.square.fixtures[0].obstacle()]
}

test "a door at a way's end is no near miss, but one in its middle is, and so is a bend at its end" {
  story = story_for(4)
  setting = Setting(story.square, written_down(story.answer), :pip)
  (baths, hotel, bend) = (Point(0, 1600), Point(2100, 0), setting.trails[1].points[1])
  middles = setting.ground_for([baths, hotel, bend]).outline_middles
  expect not middles.has(baths) and middles.has(hotel) and middles.has(bend)
  expect setting.ground_for([]).outline_middles.has(baths)
}
