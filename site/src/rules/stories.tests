import ./clues { Clue }
import ./evening { ground_for, play }
import ./fairness { deduced_readings, is_legible, shows_habit_of }
import ./geometry { legs_of }
import ./night { Night }
import ./solver { Evidence, castings, readings }

fn answers_among(puzzle: Night, found: [Evening]) -> List<Evening> {
  found
    .flat_map(reading => castings(reading))
    .filter(it => puzzle.objections(it.crossings).is_empty())
}

fn is_true_of(clue: Clue, reading: Evening, real: Evening) -> Bool {
  place = reading.crossings.find_where(it => it.has_doors_of(clue.crossing)) else return false
  if not reading.crossings[place].walker.walks_like(clue.crossing.walker) { return false }
  earlier = clue.earlier() else return reading.van == real.van
  reading.crossings[..place].any(
    it => it.has_doors_of(earlier) and it.walker.walks_like(earlier.walker)
  )
}

pub fn expect_fair(story: Story) {
  puzzle = Night(story)
  expect is_legible(puzzle.evidence.tracks)

  // Of all the evenings that there could be, one leaves this picture and suits the shopkeepers.
  found = readings(puzzle.evidence)
  expect answers_among(puzzle, found) == [story.answer]

  // A player who never parks the van can't get away with it.
  if puzzle.evidence.has_van {
    expect readings(Evidence { ..puzzle.evidence, has_van: false }).is_empty()
  }

  // The bends and the remarks lead to it, with no replaying.
  expect answers_among(puzzle, deduced_readings(puzzle.clues, story.answer.van)) == [story.answer]
  expect story.answer.crossings.all(crossing => shows_habit_of(puzzle.clues, crossing))

  // What a hint says that a bend proves is true of every evening that leaves this picture.
  expect not puzzle.clues.is_empty()
  expect puzzle.clues.all(clue => found.all(reading => is_true_of(clue, reading, story.answer)))

  trails = play(story.square, story.answer)
  for i, trail in trails {
    underfoot = ground_for(story.square, story.answer.van, trails[..i], trail.crossing)
    expect legs_of(trail.points).all(leg => not underfoot.bars(leg))

    // A hint tells Otto's swerve from Pip's by his following a trail somewhere.
    if trail.crossing.walker == :otto and puzzle.evidence.cast.has(:pip) {
      expect legs_of(trail.points).any(leg => leg.without(underfoot.trodden).is_empty())
    }
  }

  for remark in story.remarks {
    expect story.square.has(remark.shop) and story.remarks.count(it => it.shop == remark.shop) == 1
  }
}

test "each written night has exactly one answer, and reasoning reaches it" {
  set_time_limit(10m)
  expect_fair(written[each(0..written.size)])
}

test "every remark is needed" {
  set_time_limit(2m)
  story = written[each(0..written.size)]
  possible = deduced_readings(Night(story).clues, story.answer.van).flat_map(it => castings(it))
  for spared in story.remarks {
    others = story.remarks.filter(remark => remark != spared)
    expect possible.count(it => others.all(remark => remark.fact.holds(it.crossings))) > 1
  }
}
