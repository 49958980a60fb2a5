// Reads back every hint of every night, and checks what it says against the plain model.
import ./calendar { last_night, story_for }
import ./clues { Clue }
import ./evening { Trail, Van, play }
import ./hints { conclusion, reasoning }
import ./model { Snow, gap_to, steps_of }
import ./night { Night }
import ./town { Shop }

// A hint, with the snow as its walker found it, and as it would have been but for the cause.
// `with_followers` lacks the cause too, but keeps the prints of anyone who followed it.
data Hint {
  clue: Clue,
  lead: Text,
  words: Text,
  trail: Trail,
  other: Trail?,
  real: Snow,
  without: Snow,
  with_followers: Snow,
}

fn hints_of(puzzle: Night) -> List<Hint> {
  (square, van) = (puzzle.story.square, puzzle.story.answer.van)
  trails = play(square, puzzle.story.answer)
  puzzle.clues.map(clue => {
    place = trails.find_where(it => it.crossing == clue.crossing) else panic("nobody walked that")
    (earlier, trail) = (trails[..place], trails[place])
    van_left = if clue.cause is :van { none } else { van }
    without = Snow(square, van_left, earlier, trail, without: clue.earlier())
    Hint {
      clue,
      lead: conclusion(puzzle, clue),
      words: reasoning(puzzle, clue),
      trail,
      other: earlier.first_where(it => it.crossing == clue.earlier()),
      real: Snow(square, van, earlier, trail),
      without,
      with_followers: without.trodden_by(earlier.filter(it => it.crossing != clue.earlier())),
    }
  })
}

// The words with a # in place of each figure that has a decimal point, and those figures.
fn read_back(words: Str) -> (Text, List<F64>) {
  var wording = List<Text>(), figures = List<F64>()
  for word in words.words() {
    bare = word.strip_suffix(".") else word
    if bare.has('.') and bare.to_float() is some(figure) {
      figures.push(figure)
      wording.push(word.replace(bare, "#"))
    } else {
      wording.push(word)
    }
  }

  (wording.join(" "), figures)
}

// Whether the two ways would be over a tenth of a pace easier or harder in some other snow.
fn Hint.differs_in(self, other: Snow) -> Bool {
  [@trail.points, @clue.shortcut].any(way => {
    (one, two) = (@without.effort_of(way), other.effort_of(way))
    one is some(a) and two is some(b) and (a - b).abs() > 20
  })
}

// What the hint should say, and the efforts that belong in its gaps.
fn Hint.expected(self, is_pip_out: Bool) -> (Text, List<Int?>) {
  (walked, dashed) = (@trail.points, @clue.shortcut)
  loses = "the dashed way would be easier, # paces against #"
  followed = if @differs_in(@with_followers) { ", even where others followed it" } else { "" }
  hops = if @differs_in(@without.without_penalties()) {
    " This walker counts 20 paces for each hop or near miss."
  } else {
    ""
  }

  two: List<Int?> = [@without.effort_of(dashed), @without.effort_of(walked)]
  four = two + [@real.effort_of(walked), @real.effort_of(dashed)]
  if @clue.cause is :van {
    return (
      "See it bend at the ring, although {loses}. Something was standing in the way.{hops}",
      two,
    )
  }

  if @clue.cause is :joined(_) {
    opening = "See it bend at the ring. Without the other trail{followed}, {loses}."
    return ("{opening} With that trail there to follow, the bend wins, # against #.{hops}", four)
  }

  swerves = "At the ring it swerves in open snow. Without the other trail{followed}, {loses}."
  who = if @trail.crossing.walker == :pip {
    "And like Pip, this walker never joins a trail."
  } else if is_pip_out {
    "This walker also follows a trail, so it can't be Pip."
  } else {
    "Only Otto shuns prints, and only his brother's."
  }

  if steps_of(dashed).any(step => @real.is_in_shunned_prints(step)) {
    return ("{swerves} But the dashed way treads in those prints.{hops} {who}", two)
  }

  wins = "With it there, and 20 paces for each hop or near miss, the bend wins, # against #."
  ("{swerves} {wins} {who}", four)
}

fn expect_figures(figures: [F64], efforts: [Int?]) {
  for i, figure in figures {
    effort = efforts[i] else panic("the hint prices a way that isn't allowed")

    // A figure is rounded to a tenth, and the model rounds each step's trodden part.
    expect (figure - F64(effort) / 200.0).abs() <= 0.05 + 0.02
  }
}

test "every hint prints the figures that the model works out, in the right places" {
  set_time_limit(2m)
  var count = 0
  for number in 1..=last_night {
    puzzle = Night(story_for(number))
    for hint in hints_of(puzzle) {
      count += 1
      (wording, figures) = read_back(hint.words)
      (expected, efforts) =
        hint.expected(puzzle.story.answer.crossings.any(it => it.walker == :pip))
      expect wording == expected
      expect_figures(figures, efforts)

      // Even as they're rounded, the figures make the hint's point.
      expect figures.chunks(2).all(pair => pair[0] < pair[1])
    }
  }

  expect count == 170
}

test "a player who assumes only what a hint tells them gets its figures" {
  for hint in hints_of(Night(story_for(each(1..=last_night)))) {
    var before = if hint.words.contains("others followed") {
      hint.without
    } else {
      hint.with_followers
    }

    var after = copy hint.real
    if not hint.words.contains("20 paces") {
      before = before.without_penalties()
      after = after.without_penalties()
    }

    (walked, dashed) = (hint.trail.points, hint.clue.shortcut)
    efforts = [
      before.effort_of(dashed),
      before.effort_of(walked),
      after.effort_of(walked),
      after.effort_of(dashed),
    ]
    expect_figures(read_back(hint.words).1, efforts)
  }
}

test "every dashed way is the one that its walker would have taken, but for the cause" {
  set_time_limit(5m)
  for hint in hints_of(Night(story_for(each(1..=last_night)))) {
    (walked, dashed) = (hint.trail.points, hint.clue.shortcut)
    expect (dashed.first(), dashed.last()) == (walked.first(), walked.last())
    effort = hint.without.effort_of(dashed) else panic("the rules don't allow this way")
    expect not hint.without.has_way_under(effort - 200 / 4, dashed)
  }
}

fn name_of(trail: Trail) -> Text {
  doors = Shop.all.filter(shop => shop == trail.crossing.from or shop == trail.crossing.to)
  "{doors[0].title}–{doors[1].title}"
}

fn Hint.expect_van_at_ring(self, van: Van) {
  corner = match (@clue.bend().x - 200 * van.column, @clue.bend().y - 200 * van.row) {
    (-450, -250) => "top left"
    (450, -250) => "top right"
    (-450, 250) => "bottom left"
    (450, 250) => "bottom right"
    else => panic("the ring isn't at a corner of the van")
  }

  expect @lead == "The {name_of(@trail)} trail went round the van's {corner} corner."
  expect steps_of(@clue.shortcut).any(step => @real.is_blocked(step))
}

fn Hint.expect_fork_at_ring(self, other: Trail) {
  expect @lead == "The {name_of(@trail)} trail came after the {name_of(other)} trail."
  sides = steps_of(@trail.points).filter(it => it.from == @clue.bend() or it.to == @clue.bend())
  expect sides.size == 2

  // On just one side of the ring, the walker is in snow that the other one broke.
  expect sides.count(step => @real.trodden_length(step) > @without.trodden_length(step) + 20.0) == 1
}

fn Hint.expect_swerve_at_ring(self, other: Trail) {
  expect @real.trodden.all(leg => gap_to(leg, @clue.bend()) > 50.0)
  expect steps_of(other.points).any(leg => gap_to(leg, @clue.bend()) < 400.0)

  follows = steps_of(@trail.points).any(step => @real.trodden_length(step) > 0.0)
  (own, theirs) = (name_of(@trail), name_of(other))
  if @trail.crossing.walker == :pip {
    expect @lead == "The {own} trail is Pip's, and came after the {theirs} trail."
    expect not follows
  } else {
    expect (@trail.crossing.walker, other.crossing.walker) == (:otto, :felix)
    expect @lead == "The {own} trail is Otto's, and came after Felix's {theirs} trail."
    expect follows or not @words.contains("also follows a trail")
  }
}

test "every hint names the right trails, and its ring is on the kind of bend that it says" {
  story = story_for(each(1..=last_night))
  for hint in hints_of(Night(story)) {
    expect hint.clue.way == hint.trail.points
    match (hint.clue.cause, hint.other, story.answer.van) {
      (:van, _, some(van)) => hint.expect_van_at_ring(van)
      (:joined(_), some(other), _) => hint.expect_fork_at_ring(other)
      (:shunned(_), some(other), _) => hint.expect_swerve_at_ring(other)
      else => panic("the cause wasn't there when this walker crossed")
    }
  }
}
