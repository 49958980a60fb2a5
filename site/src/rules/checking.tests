import ./calendar { NightNumber, last_night, story_for }
import ./evening { Crossing, Van }
import ./hints { conclusion }
import ./night { Night }
import ./samples { written_down }

fn clue_that_says(number: NightNumber, words: Str) -> Clue {
  puzzle = Night(story_for(number))
  puzzle.clues.first_where(it => conclusion(puzzle, it).contains(words))
    else panic("no hint says that")
}

fn offered(number: NightNumber, proposed: Evening, walker: Person?) -> Setting {
  Setting(story_for(number).square, written_down(proposed), walker)
}

test "with the answer in the notebook, they're the real walker and the real cause" {
  set_time_limit(2m)
  number = each(1..=last_night)
  answer = story_for(number).answer
  for clue in Night(story_for(number)).clues {
    expect walker_for(clue, answer) == clue.crossing.walker
    cause: Omission = if clue.earlier() is some(it) { :trail(it.walker) } else { :van }
    expect box_for(clue, offered(number, answer, clue.crossing.walker)) == cause
  }
}

test "with an empty notebook, there's a walker only if the hint's words name one" {
  set_time_limit(2m)
  puzzle = Night(story_for(each(1..=last_night)))
  for clue in puzzle.clues {
    named = Person.all.first_where(who => conclusion(puzzle, clue).contains(" is {who.title}'s"))
    expect walker_for(clue, Evening { crossings: [] }) == named
  }
}

// Really, Bruno went from the Metro to the Laundry, and then Ada from the Noodle Bar.
test "a trail is whoever's the notebook says, whichever way round, and the first of several" {
  clue = clue_that_says(1, "came after")
  crossings = [
    Crossing(:dov, :noodles, :laundry),
    Crossing(:ada, :laundry, :metro),
    Crossing(:celeste, :metro, :laundry),
    Crossing(:bruno, :records, :noodles),
    Crossing(:felix, :noodles, :records),
  ]

  expect walker_for(clue, Evening { crossings }) == :bruno
  expect walker_for(clue, Evening { crossings: crossings[..3] }) is none
  expect box_for(clue, offered(1, Evening { crossings }, :bruno)) == :trail(:ada)
  expect box_for(clue, offered(1, Evening { crossings }, each(none, some(Person.ada)))) is none
}

test "the people whom a hint names outrank the notebook" {
  clue = clue_that_says(6, "Otto's")
  crossings = [
    Crossing(:dov, :fish, :billiards),
    Crossing(:bruno, :diner, :fish),
    Crossing(:felix, :billiards, :fish),
    Crossing(:otto, :garage, :radios),
  ]

  expect walker_for(clue, Evening { crossings }) == :otto
  expect box_for(clue, offered(6, Evening { crossings }, :otto)) == :trail(:felix)
  expect box_for(clue, offered(6, Evening { crossings }, :bruno)) is none
}

test "the van has a box wherever it's parked, even for Nobody, and none until it is" {
  clue = clue_that_says(9, "van's")
  misplaced = Evening { crossings: [], van: Van { column: 4, row: 3 } }
  expect box_for(clue, offered(9, misplaced, none)) == :van
  expect box_for(clue, offered(9, Evening { crossings: [] }, none)) is none
}
