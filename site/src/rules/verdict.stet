// Replays a theory, and judges it by the picture and the remarks. It never looks at the answer.
import ./evening { Trail, play }
import ./night { Night, Remark }
import ./theory { Theory }
import ./tracks { Stretch, overlay }

pub type Verdict = unfinished | wrong_tracks | contradicted(List<Remark>) | solved

pub data Replay { trails: List<Trail>, stretches: List<Stretch>, verdict: Verdict }

pub fn judge(puzzle: Night, guessed: Theory) -> Replay {
  // The replay obeys the rules that made the picture.
  claim result.trails == play(puzzle.story.square, guessed.evening())
  claim result.stretches == overlay(puzzle.evidence.tracks, result.trails)
  claim (result.verdict is :solved)
    == ((every guess in guessed.guesses { guess.from is not none and guess.to is not none })
      and (every stretch in result.stretches { stretch.real == stretch.replayed })
      and (every remark in puzzle.story.remarks { remark.fact.holds(guessed.evening().crossings) }))

  // For any theory that the notebook accepts, a remark counts for just what its sentence says.
  claim if guessed.suits(puzzle.evidence) and result.verdict is :solved | :contradicted(_) {
    (result.verdict is :solved) == every remark in puzzle.story.remarks {
      remark.fact.meaning(guessed.evening().crossings).is_true
    }
  }

  // "Every footprint fits, but a shopkeeper disagrees" is only said when both halves are true.
  claim if result.verdict is :contradicted(remarks) {
    (every stretch in result.stretches { stretch.real == stretch.replayed })
      and remarks.size > 0
      and remarks == puzzle.objections(guessed.evening().crossings)
  }

  claim if result.verdict is :wrong_tracks {
    any stretch in result.stretches { stretch.real != stretch.replayed }
  }

  claim (result.verdict is :unfinished)
    == any guess in guessed.guesses { guess.from is none or guess.to is none }

  proposed = guessed.evening()
  trails = play(puzzle.story.square, proposed)
  stretches = overlay(puzzle.evidence.tracks, trails)
  objections = puzzle.objections(proposed.crossings)
  outcome: Verdict = if not guessed.unfinished().is_empty() {
    :unfinished
  } else if stretches.any(stretch => stretch.is_stray() or stretch.is_unexplained()) {
    :wrong_tracks
  } else if not objections.is_empty() {
    :contradicted(objections)
  } else {
    :solved
  }

  Replay { trails, stretches, verdict: outcome }
}
