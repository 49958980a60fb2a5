// Chooses the bends that a theory has most to learn from, and puts them into words.
import ./clues { Clue }
import ./efforts { barred, in_paces }
import ./evening { Evening, Trail, Van, play }
import ./geometry { distance }
import ./mentions { Mention, other_trail, ringed_trail }
import ./night { Night }

// A hint's ring is drawn this far round its bend.
pub const ring_radius = 170

// How much a theory has to learn from a hint, from most to least.
type Need =
  // It doesn't explain the bend, and is wrong about the bend's own trails or the van.
  | wrong_about_it
  // It's right about those, but a mistake elsewhere keeps the replay from making the bend.
  | spoiled_by_another
  // It explains the bend, but has the wrong person, direction or place for one of those trails.
  | near_a_slip
  | nothing_to_learn

// These are the hints that the theory needs most.
pub fn hints_for(puzzle: Night, proposed: Evening) -> List<Clue> {
  claim result.is_empty() == puzzle.clues.is_empty()
  claim every hint in result { puzzle.clues.has(hint) }

  // While the theory has anything to learn from one hint, none is spent on a bend that it explains.
  spec van = puzzle.story.answer.van
  spec walked = play(puzzle.story.square, proposed)
  claim every clue in puzzle.clues {
    (agrees_with_words(proposed, clue, van) and makes_bend(walked, clue)) or every hint in result {
      not (agrees_with_words(proposed, hint, van) and makes_bend(walked, hint))
    }
  }

  replay = play(puzzle.story.square, proposed)
  needs = puzzle.clues.map(clue => need_for(clue, proposed, replay, puzzle.story.answer))
  greatest = needs.min_by(need => Int(need))
  var hints = List<Clue>()
  for i, clue in puzzle.clues {
    invariant hints.is_empty() == every need in needs[..i] { need != greatest }

    if needs[i] == greatest { hints.push(clue) }
  }

  hints
}

// A hint's words say less than its clue knows, so a theory is compared with each. The words decide
// whether a hint would be news to the player. The clue decides which news comes first, since a row
// can fit the words and still have the wrong kind of walker, such as Pip on a trail that joins one.
fn need_for(clue: Clue, proposed: Evening, replay: [Trail], real: Evening) -> Need {
  is_explained = agrees_with_words(proposed, clue, real.van) and makes_bend(replay, clue)
  if not is_explained and agrees_with_clue(proposed, clue, real.van) { return :spoiled_by_another }
  if not is_explained { return :wrong_about_it }

  trails = [clue.crossing, clue.earlier() else clue.crossing]
  has_slip = trails.any(it => proposed.crossings.find(it) != real.crossings.find(it))
  if has_slip { :near_a_slip } else { :nothing_to_learn }
}

// Any row that fits will do, and the last has the most rows above it.
fn agrees_with_words(proposed: Evening, clue: Clue, real_van: Van?) -> Bool {
  ringed = ringed_trail(clue)
  place = proposed.crossings.find_last_where(row => ringed.fits(row)) else return false
  has_cause(proposed, place, other_trail(clue), real_van)
}

// Here it's the first row that's like the real one, which is the row that would break the trail.
fn agrees_with_clue(proposed: Evening, clue: Clue, real_van: Van?) -> Bool {
  place = proposed.crossings.find_where(row => row.looks_like(clue.crossing)) else return false
  has_cause(proposed, place, clue.earlier().map(it => Mention(it, it.walker)), real_van)
}

// Whether the row at this place has the other trail above it, or else the van where it stood.
fn has_cause(proposed: Evening, place: Size, other: Mention?, real_van: Van?) -> Bool {
  trail = other else return proposed.van == real_van
  proposed.crossings[..place].any(row => trail.fits(row))
}

fn makes_bend(replay: [Trail], clue: Clue) -> Bool {
  replay.any(trail => {
    trail.crossing.has_doors_of(clue.crossing)
      and trail.points.any(turn => distance(turn, clue.bend()) <= ring_radius)
  })
}

pub fn conclusion(puzzle: Night, clue: Clue) -> Text {
  ringed = ringed_trail(clue)
  trail = "The {ringed.name()} trail"
  other = other_trail(clue) else return "{trail} went round the van's {van_corner(puzzle, clue)}."
  owned = if ringed.walker is some(who) { " is {who.title}'s, and" } else { "" }
  whose = if other.walker is some(who) { "{who.title}'s" } else { "the" }
  "{trail}{owned} came after {whose} {other.name()} trail."
}

fn van_corner(puzzle: Night, clue: Clue) -> Text {
  middle = puzzle.story.answer.van?.center() else panic("a van clue needs a van")
  row = if clue.bend().y < middle.y { "top" } else { "bottom" }
  side = if clue.bend().x < middle.x { "left" } else { "right" }
  "{row} {side} corner"
}

pub fn reasoning(puzzle: Night, clue: Clue) -> Text {
  (shortcut, walked) = (in_paces(clue.without_cause.shortcut), in_paces(clue.without_cause.walked))
  bend_loses = "the dashed way would be easier, {shortcut} paces against {walked}"
  followed = if clue.has_followers { ", even where others followed it" } else { "" }
  without = "Without the other trail{followed}, {bend_loses}."
  match clue.cause {
    :joined(_) => "See it bend at the ring. {without} "
      + "With that trail there to follow, {bend_wins(clue)}.{note_on_upsets(clue)}"
    :shunned(_) =>
      "At the ring it swerves in open snow. {without} {why_swerve(clue)} {who_would(puzzle, clue)}"
    :van => "See it bend at the ring, although {bend_loses}. "
      + "Something was standing in the way.{note_on_upsets(clue)}"
  }
}

fn note_on_upsets(clue: Clue) -> Str {
  if clue.has_upsets { " This walker counts 20 paces for each hop or near miss." } else { "" }
}

fn bend_wins(clue: Clue) -> Text {
  "the bend wins, {in_paces(clue.with_cause.walked)} against {in_paces(clue.with_cause.shortcut)}"
}

fn why_swerve(clue: Clue) -> Text {
  if clue.with_cause.shortcut >= barred {
    return "But the dashed way treads in those prints.{note_on_upsets(clue)}"
  }

  "With it there, and 20 paces for each hop or near miss, {bend_wins(clue)}."
}

fn who_would(puzzle: Night, clue: Clue) -> Str {
  if clue.crossing.walker == :pip { return "And like Pip, this walker never joins a trail." }
  if puzzle.evidence.cast.has(:pip) {
    return "This walker also follows a trail, so it can't be Pip."
  }

  "Only Otto shuns prints, and only his brother's."
}
