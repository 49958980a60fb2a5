import ./evening { play }
import ./town { lantern_square }

test "an invented evening has one answer, and needs every one of its facts" {
  recipe = Recipe { square: lantern_square, cast: [:ada, :bruno, :dov, :pip] }
  var rng = random.new(each(0..10))
  var attempt: Invention? = none
  while attempt is none { attempt = invent(recipe, edit rng) }
  made = attempt else panic("the loop ends with an invention")

  shown = picture(play(lantern_square, made.evening))
  evidence = Evidence { square: lantern_square, cast: recipe.cast, has_van: false, tracks: shown }
  possible = readings(evidence).flat_map(reading => castings(reading))
  expect possible.filter(it => made.facts.all(fact => fact.holds(it.crossings))) == [made.evening]
  for spared in made.facts {
    expect possible.count(it => made.facts.all(fact => fact == spared or fact.holds(it.crossings)))
      > 1
  }
}
