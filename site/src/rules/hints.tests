import ./calendar { last_night, story_for }
import ./evening { Crossing }
import ./samples { drawn_evening }
import ./stories { written }

fn conclusions(number: Int, proposed: Evening) -> List<Text> {
  puzzle = Night(written[number - 1])
  hints_for(puzzle, proposed).map(clue => conclusion(puzzle, clue))
}

test "a bend that the theory already explains isn't hinted at" {
  first = "The Pharmacy–Bakery trail came after the Dance Hall–Metro trail."
  second = "The Noodle Bar–Barber trail came after the Pharmacy–Bakery trail."
  (straight, bent) = (Crossing(:ada, :dance, :metro), Crossing(:bruno, :bakery, :pharmacy))
  expect conclusions(2, Evening { crossings: [] }) == [first, second]
  expect conclusions(2, Evening { crossings: [bent, straight] }) == [first, second]
  expect conclusions(2, Evening { crossings: [straight, bent] }) == [second]
}

test "when only a direction is wrong, the hint is a bend on that trail" {
  var proposed = copy written[1].answer
  proposed.crossings[2] = proposed.crossings[2].reversed()
  expect conclusions(2, proposed)
    == ["The Noodle Bar–Barber trail came after the Pharmacy–Bakery trail."]
}

test "a misplaced van is shown by its corner" {
  proposed = Evening { ..written[6].answer, van: Van { column: 5, row: 5 } }
  expect conclusions(7, proposed)[0]
    == "The Arcade–Billiards trail went round the van's top right corner."
}

// Pip would never join Dov's trail, though the notebook has the two in the order that's hinted.
test "a bend that the wrong walker doesn't make is still hinted at" {
  var proposed = copy written[3].answer
  proposed.crossings[1].walker = :pip
  proposed.crossings[2].walker = :celeste
  expect conclusions(4, proposed).has("The Hotel–Café trail came after the Florist–Baths trail.")
}

test "brothers who are swapped are shown Otto's swerve" {
  var proposed = copy written[5].answer
  proposed.crossings[1].walker = :otto
  proposed.crossings[3].walker = :felix
  expect conclusions(6, proposed)
    .has("The Fish Bar–Diner trail is Otto's, and came after Felix's Fish Bar–Billiards trail.")
}

fn trail_name(row: Crossing) -> Text {
  [row.from, row.to].sorted_by(shop => Int(shop)).map(shop => shop.title).join("–")
}

// How each hint would start that says nothing new to someone with this notebook.
fn old_news(proposed: Evening, real_van: Van?) -> List<Text> {
  var sentences = List<Text>()
  for i, row in proposed.crossings {
    own = "The {trail_name(row)} trail"
    if proposed.van == real_van { sentences.push("{own} went round the van's") }
    for above in proposed.crossings[..i] {
      other = "{trail_name(above)} trail."
      sentences.push("{own} came after the {other}")
      if row.walker == :pip { sentences.push("{own} is Pip's, and came after the {other}") }
      if (row.walker, above.walker) == (:otto, :felix) {
        sentences.push("{own} is Otto's, and came after Felix's {other}")
      }
    }
  }

  sentences
}

// The answer with any two people traded, and then with any one other slip or none.
fn near_answers(story: night.Story) -> List<Evening> {
  var found = List<Evening>()
  for i, one in story.answer.crossings {
    for j, other in story.answer.crossings[..i + 1] {
      var traded = copy story.answer
      traded.crossings[i].walker = other.walker
      traded.crossings[j].walker = one.walker
      drawn = drawn_evening(story, found.size)
      var (swapped, astray) = (copy traded, copy traded)
      swapped.crossings.swap(i, (j + 1) % traded.crossings.size)
      astray.crossings[j] = Crossing { ..drawn.crossings[0], walker: one.walker }
      found.append([
        traded,
        swapped,
        astray,
        Evening { ..traded, crossings: traded.crossings[..i + 1] },
        Evening { ..traded, van: drawn.van },
      ])
    }
  }

  found
}

test "while a theory goes against any hint, it's never given one that it already explains" {
  set_time_limit(5m)
  puzzle = Night(story_for(each(1..=last_night)))
  for proposed in near_answers(puzzle.story) {
    known = old_news(proposed, puzzle.story.answer.van)
    trails = play(puzzle.story.square, proposed)
    explained = puzzle.clues.filter(clue => {
      known.any(start => conclusion(puzzle, clue).starts_with(start))
        and trails.any(it => it.crossing.has_doors_of(clue.crossing) and it.points.has(clue.bend()))
    })

    disputed = puzzle.clues.filter(clue => {
      not known.any(start => conclusion(puzzle, clue).starts_with(start))
    })

    given = hints_for(puzzle, proposed)
    expect disputed.all(clue => given.has(clue))
    if explained.size < puzzle.clues.size { expect given.all(clue => not explained.has(clue)) }
  }
}

test "no hint quotes the effort of a way that's barred" {
  puzzle = Night(written[each(0..written.size)])
  for clue in puzzle.clues {
    for word in reasoning(puzzle, clue).replace(".", " ").words() {
      expect (word.to_int() else 0) < 300
    }
  }
}

// Pip's legs are 15.7 and 25.0 paces, her doors are 38.6 apart, and each way has at least one hop.
test "Pip's swerve is explained with its hops counted" {
  puzzle = Night(written[3])
  swerve = puzzle.clues[1]
  expect conclusion(puzzle, swerve)
    == "The Cinema–Pawnshop trail is Pip's, and came after the Florist–Baths trail."
  expect reasoning(puzzle, swerve).contains("easier, 58.6 paces against 60.6.")
  expect reasoning(puzzle, swerve).contains("the bend wins, 60.6 against 78.6.")
}

test "a dashed way that's in Felix's prints for only part of a stretch isn't given a figure" {
  puzzle = Night(story_for(each(9, 21, 25)))
  swerves = puzzle.clues.filter(clue => clue.crossing.walker == :otto and clue.cause is :shunned(_))
  [swerve] = swerves else panic("Otto should have one swerve")
  expect reasoning(puzzle, swerve).contains("But the dashed way treads in those prints.")
  expect not reasoning(puzzle, swerve).contains("the bend wins")
}

// Ada's trail forks from Bruno's. Without his, hers would still bend there, and Pip would swerve
// just the same.
test "a swerve that Pip would make anyway doesn't prove that a trail was there" {
  puzzle = Night(story_for(11))
  swerves = puzzle.clues.filter(clue => clue.crossing.walker == :pip)
  expect swerves.map(clue => conclusion(puzzle, clue))
    == ["The Jazz Club–Garage trail is Pip's, and came after the Fish Bar–Tailor trail."]
}

// Here she'd pass the other side of Ada's bend, in 20.5 paces, 19.6 more, and one hop.
test "Pip's dashed way goes round a bend, and not over it" {
  puzzle = Night(story_for(15))
  swerve = puzzle.clues.first_where(it => it.crossing.walker == :pip) else panic("Pip swerves")
  expect swerve.shortcut.map(point => (point.x, point.y)) == [(3800, 0), (1927, 839), (0, 1200)]
  expect reasoning(puzzle, swerve).contains("easier, 60.1 paces against 60.7.")
}

fn reasoning_for(number: Int, lead: Str) -> Text {
  puzzle = Night(story_for(number))
  clue = puzzle.clues.first_where(it => conclusion(puzzle, it).starts_with(lead))
  reasoning(puzzle, clue else panic("no hint says that"))
}

// The tape makes these ways 31.9 and 39.4 paces, and the hints make them 51.9 and 59.4.
test "a hint about a join or the van says so when its figures have a hop in them" {
  expect reasoning_for(8, "The Cinema–Toyshop trail came after").contains("20 paces")
  expect reasoning_for(9, "The Metro–Record Shop trail went round").contains("20 paces")
}

// Celeste followed Dov for part of Ada's way. If her prints are left in, the bend still wins.
test "a hint says so when the snow has to be fresh where someone else walked too" {
  expect reasoning_for(37, "The Baths–Pawnshop trail").contains("even where others followed it")
}
