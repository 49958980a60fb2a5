import ./calendar { last_night, story_for }
import ./evening { Evening }
import ./samples { written_down }
import ./stories { written }

test "the answer solves its night, and no single slip in it does" {
  set_time_limit(2m)
  puzzle = Night(story_for(each(1..=last_night)))
  right = written_down(puzzle.story.answer)
  expect judge(puzzle, right).verdict == :solved
  for i, guess in right.guesses {
    var turned = copy right, moved = copy right, blank = copy right
    turned.turn_round(guess.walker)
    expect judge(puzzle, turned).verdict is :contradicted(_)
    moved.move(guess.walker, if i == 0 { 1 } else { i - 1 })
    expect judge(puzzle, moved).verdict != :solved
    blank.set_door(guess.walker, :to, none)
    expect judge(puzzle, blank).verdict == :unfinished
  }
}

test "the right people without the van leave the wrong tracks" {
  puzzle = Night(written[6])
  expect judge(puzzle, written_down(Evening { ..puzzle.story.answer, van: none })).verdict
    == :wrong_tracks
}
