// One night's puzzle.
import ./clues { Clue, clues_of }
import ./evening { Crossing, Evening, play }
import ./facts { Fact, nobody_crosses_twice }
import ./people { Person, are_all_different }
import ./solver { Evidence }
import ./town { Shop, Square }
import ./tracks { picture }

// A shopkeeper's own words, and the fact that they come to.
pub data Remark { key shop: Shop, fact: Fact, words: Text }

pub fn Remark.new(shop: Shop, fact: Fact, words: Str) -> Remark { Remark { shop, fact, words } }

pub data Story {
  title: Text,
  opening: Text,
  ending: Text,
  square: Square,
  answer: Evening,
  remarks: List<Remark>,
}

pub type Night {
  pub readonly story: Story,
  pub readonly evidence: Evidence,
  pub readonly clues: List<Clue>,
}
  claim are_all_different(@evidence.cast)

pub fn Night.new(story: Story) -> Night {
  // No picture is drawn by hand.
  claim result.evidence.tracks == picture(play(story.square, story.answer))
  claim result.story == story

  // The notebook lists everyone who crossed, and nobody else.
  claim every who: Person {
    result.evidence.cast.has(who) == any it in story.answer.crossings { it.walker == who }
  }

  trails = play(story.square, story.answer)

  // The cast is in a fixed order, so that it gives nothing away.
  cast = Person.all.filter(who => story.answer.crossings.any(it => it.walker == who))
  has_van = story.answer.van is not none
  Night {
    story,
    evidence: Evidence { square: story.square, cast, has_van, tracks: picture(trails) },
    clues: clues_of(story.square, story.answer.van, trails),
  }
}

pub fn Night.objections(self, crossings: [Crossing]) -> List<Remark> {
  claim every remark in result { @story.remarks.has(remark) }

  // A shopkeeper objects just when the sentence in the notebook would be false.
  claim if nobody_crosses_twice(crossings) {
    every remark in @story.remarks { result.has(remark) != remark.fact.meaning(crossings).is_true }
  }

  @story.remarks.filter(remark => not remark.fact.holds(crossings))
}
