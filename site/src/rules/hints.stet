// Chooses the bends that a theory has most to learn from, and puts them into words.
import ./clues { Clue }
import ./efforts { barred, in_paces }
import ./evening { Crossing, Evening, Trail, Van, play }
import ./geometry { distance }
import ./night { Night }
import ./people { shuns }

// A hint's ring is drawn this far round its bend.
pub const ring_radius = 170

// Whether an evening has the bend's trails in the right order, with the right kinds of walker.
fn heeds(proposed: Evening, clue: Clue, real_van: Van?) -> Bool {
  place = proposed.crossings.find_where(it => it.looks_like(clue.crossing)) else return false
  earlier = clue.earlier() else return proposed.van == real_van
  proposed.crossings[..place].any(it => it.looks_like(earlier))
}

// Whether it agrees with the hint's words. Those name a walker only for a swerve, and name the
// other trail's only if that's Felix.
fn agrees_with(proposed: Evening, clue: Clue, real_van: Van?) -> Bool {
  is_swerve = clue.cause is :shunned(_)
  place = proposed.crossings.find_last_where(it => {
    it.has_doors_of(clue.crossing) and (not is_swerve or it.walker == clue.crossing.walker)
  }) else return false

  earlier = clue.earlier() else return proposed.van == real_van
  proposed.crossings[..place].any(it => {
    it.has_doors_of(earlier) and (not is_swerve or shuns(clue.crossing.walker, it.walker))
  })
}

fn makes_bend(replay: [Trail], clue: Clue) -> Bool {
  replay.any(trail => {
    trail.crossing.has_doors_of(clue.crossing)
      and trail.points.any(turn => distance(turn, clue.bend()) <= ring_radius)
  })
}

// These are the bends that the theory doesn't yet account for. If there are none, they're the
// bends on the trails where it has the wrong person, direction or place.
pub fn hints_for(puzzle: Night, proposed: Evening) -> List<Clue> {
  claim result.is_empty() == puzzle.clues.is_empty()
  claim every hint in result { puzzle.clues.has(hint) }

  // While the theory has anything to learn from one hint, none is spent on a bend that it explains.
  spec van = puzzle.story.answer.van
  spec walked = play(puzzle.story.square, proposed)
  claim every clue in puzzle.clues {
    (agrees_with(proposed, clue, van) and makes_bend(walked, clue)) or every hint in result {
      not (agrees_with(proposed, hint, van) and makes_bend(walked, hint))
    }
  }

  real = puzzle.story.answer
  replay = play(puzzle.story.square, proposed)
  unexplained = puzzle.clues.filter(clue => {
    not (agrees_with(proposed, clue, real.van) and makes_bend(replay, clue))
  })

  unheeded = unexplained.filter(clue => not heeds(proposed, clue, real.van))
  if not unheeded.is_empty() { return unheeded }
  if not unexplained.is_empty() { return unexplained }

  missed = real.crossings.filter(it => proposed.crossings.find(it) != real.crossings.find(it))
  nearby =
    puzzle.clues.filter(clue => missed.any(it => it == clue.crossing or it == clue.earlier()))
  if nearby.is_empty() { puzzle.clues } else { nearby }
}

// The doors are named in a fixed order, so as not to tell which way the trail was walked.
fn trail_name(crossing: Crossing) -> Text {
  [crossing.from, crossing.to].sorted_by(shop => Int(shop)).map(shop => shop.title).join("–")
}

pub fn conclusion(puzzle: Night, clue: Clue) -> Text {
  trail = trail_name(clue.crossing)
  match clue.cause {
    :joined(earlier) => "The {trail} trail came after the {trail_name(earlier)} trail."
    :shunned(earlier) if clue.crossing.walker == :otto =>
      "The {trail} trail is Otto's, and came after Felix's {trail_name(earlier)} trail."
    :shunned(earlier) =>
      "The {trail} trail is Pip's, and came after the {trail_name(earlier)} trail."
    :van => {
      middle = puzzle.story.answer.van?.center() else panic("a van clue needs a van")
      row = if clue.bend().y < middle.y { "top" } else { "bottom" }
      side = if clue.bend().x < middle.x { "left" } else { "right" }
      "The {trail} trail went round the van's {row} {side} corner."
    }
  }
}

pub fn reasoning(puzzle: Night, clue: Clue) -> Text {
  (shortcut, walked) = (in_paces(clue.without_cause.shortcut), in_paces(clue.without_cause.walked))
  bend_loses = "the dashed way would be easier, {shortcut} paces against {walked}"
  followed = if clue.has_followers { ", even where others followed it" } else { "" }
  without = "Without the other trail{followed}, {bend_loses}."
  match clue.cause {
    :joined(_) => "See it bend at the ring. {without} "
      + "With that trail there to follow, {bend_wins(clue)}.{note_on_upsets(clue)}"
    :shunned(_) =>
      "At the ring it swerves in open snow. {without} {why_swerve(clue)} {who_would(puzzle, clue)}"
    :van => "See it bend at the ring, although {bend_loses}. "
      + "Something was standing in the way.{note_on_upsets(clue)}"
  }
}

fn note_on_upsets(clue: Clue) -> Str {
  if clue.has_upsets { " This walker counts 20 paces for each hop or near miss." } else { "" }
}

fn bend_wins(clue: Clue) -> Text {
  "the bend wins, {in_paces(clue.with_cause.walked)} against {in_paces(clue.with_cause.shortcut)}"
}

fn why_swerve(clue: Clue) -> Text {
  if clue.with_cause.shortcut >= barred {
    return "But the dashed way treads in those prints.{note_on_upsets(clue)}"
  }

  "With it there, and 20 paces for each hop or near miss, {bend_wins(clue)}."
}

fn who_would(puzzle: Night, clue: Clue) -> Str {
  if clue.crossing.walker == :pip { return "And like Pip, this walker never joins a trail." }
  if puzzle.evidence.cast.has(:pip) {
    return "This walker also follows a trail, so it can't be Pip."
  }

  "Only Otto shuns prints, and only his brother's."
}
