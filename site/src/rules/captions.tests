import ./calendar { last_night, story_for }
import ./people { Person }
import ./stories { written }

test "no two nights share a title or an ending" {
  stories = List.filled_by(last_night, i => story_for(i + 1))
  expect Set.of(stories.map(it => it.title)).size == 40
  expect Set.of(stories.map(it => it.ending)).size == 40
}

test "an invented night's title names no person and no shop" {
  title = story_for(each(written.size + 1..=last_night)).title
  expect not Person.all.any(who => title.contains(who.title))
  expect not Shop.all.any(shop => title.contains(shop.title) or title.contains(shop.keeper))
}

test "an invented night's ending names everyone in order, each with their own two doors" {
  story = story_for(each(written.size + 1..=last_night))
  var rest = copy story.ending
  for crossing in story.answer.crossings {
    for words in [
      copy crossing.walker.title,
      "from the {crossing.from.title} to the {crossing.to.title}",
    ] {
      (skipped, some(after)) = rest.cut_text(words) else panic("it doesn't go on to {words}")
      expect not Person.all.any(who => skipped.contains(who.title))
      rest = copy after
    }
  }
}
