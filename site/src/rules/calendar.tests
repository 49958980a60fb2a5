test "each invented night has exactly one answer, and reasoning reaches it" {
  set_time_limit(5m)
  stories.expect_fair(story_for(each(written.size + 1..=last_night)))
}

test "no two nights have the same picture" {
  pictures = List.filled_by(last_night, i => night.Night(story_for(i + 1)).evidence.tracks)
  expect Set.of(pictures).size == 40
}
