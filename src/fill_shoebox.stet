// Invents the nights that follow the written ones, which is too slow to do in the page.
//
//     stet run src/fill_shoebox.stet > tmp/shoebox.jsonl && mv tmp/shoebox.jsonl site/src/rules/
import json
import random
import ../site/src/rules/calendar { Snapshot, Theme, last_night, square_for }
import ../site/src/rules/evening { Evening, play }
import ../site/src/rules/inventor { Recipe, invent }
import ../site/src/rules/people { Person }
import ../site/src/rules/stories { written }
import ../site/src/rules/town { Square }
import ../site/src/rules/tracks { Track, picture }

const first_crowded_night = 22

table stars(theme: Theme) -> List<Person> {
  :crowd or :van => []
  :child         => [:pip]
  :quarrel       => [:otto, :felix]
}

fn picture_of(square: Square, answer: Evening) -> List<Track> { picture(play(square, answer)) }

fn snapshot(number: Int, edit seen: Set<List<Track>>) -> Snapshot {
  var rng = random.new(number)
  theme = Theme.all[(number - written.size - 1) % Theme.all.size]
  ordinary = Person.all.filter(who => who.is_ordinary())
  walkers = if number < first_crowded_night { 4 } else { 5 }
  extras = rng.sample(ordinary, min(walkers - stars(theme).size, ordinary.size))
  recipe = Recipe {
    square: square_for(number),
    cast: stars(theme) + extras,
    has_van: theme == :van,
  }

  loop {
    made = invent(recipe, edit rng) else continue
    if made.facts.size > recipe.square.doors.size { continue }
    shown = picture_of(recipe.square, made.evening)
    if seen.has(shown) { continue }
    seen.add(shown)

    witnesses = rng.sample(recipe.square.doors, made.facts.size)
    remarks = List.filled_by(made.facts.size, i => (witnesses[i].shop, made.facts[i]))
    return Snapshot { theme, answer: made.evening, remarks }
  }
}

fn main() {
  var seen = Set.of(written.map(story => picture_of(story.square, story.answer)))
  for number in written.size + 1..=last_night {
    Console.print(json.encode(snapshot(number, edit seen)))
  }
}
