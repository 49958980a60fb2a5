const crossings = [
  Crossing(:ada, :metro, :dance),
  Crossing(:bruno, :bakery, :metro),
  Crossing(:dov, :bakery, :dance),
]

test "true facts hold" {
  facts: List<Fact> = [
    :left(:ada, :metro), :entered(:bruno, :metro), :never_used(:dov, :metro), :nobody_left(:dance),
    :nobody_entered(:bakery), :was_first(:ada), :was_last(:dov), :earlier(:ada, :dov),
    :just_before(:ada, :bruno), :same_end(:ada, :dov),
  ]
  expect facts.filter(fact => not fact.holds(crossings)) == []
}

test "near misses don't" {
  facts: List<Fact> = [
    :left(:bruno, :metro), :entered(:ada, :metro), :never_used(:ada, :metro),
    :never_used(:ada, :dance), :nobody_left(:metro), :nobody_entered(:metro), :was_first(:dov),
    :was_last(:ada), :earlier(:dov, :ada), :earlier(:ada, :pip), :just_before(:ada, :dov),
    :just_before(:bruno, :ada), :same_end(:bruno, :dov),
  ]
  expect facts.filter(fact => fact.holds(crossings)) == []
}

test "each fact is worded as what it tests" {
  expect Fact.left(:ada, :metro).sentence() == "Ada set out from the Metro."
  expect Fact.entered(:bruno, :metro).sentence() == "Bruno went into the Metro."
  expect Fact.never_used(:dov, :metro).sentence() == "Dov didn't use the Metro door."
  expect Fact.nobody_left(:dance).sentence() == "Nobody set out from the Dance Hall."
  expect Fact.nobody_entered(:bakery).sentence() == "Nobody went into the Bakery."
  expect Fact.was_first(:ada).sentence() == "Ada crossed first."
  expect Fact.was_last(:dov).sentence() == "Dov crossed last."
  expect Fact.earlier(:ada, :dov).sentence() == "Ada crossed some time before Dov."
  expect Fact.just_before(:ada, :bruno).sentence() == "Bruno was the next to cross after Ada."
  expect Fact.same_end(:ada, :dov).sentence() == "Ada and Dov went into the same door."
}
