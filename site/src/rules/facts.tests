const crossings = [
  Crossing(:ada, :metro, :dance),
  Crossing(:bruno, :bakery, :metro),
  Crossing(:dov, :bakery, :dance),
]

test "true facts hold" {
  facts: List<Fact> = [
    :left(:ada, :metro), :entered(:bruno, :metro), :never_used(:dov, :metro), :nobody_left(:dance),
    :nobody_entered(:bakery), :was_first(:ada), :was_last(:dov), :earlier(:ada, :dov),
    :just_before(:ada, :bruno), :same_end(:ada, :dov),
  ]
  expect facts.filter(fact => not fact.holds(crossings)) == []
}

test "near misses don't" {
  facts: List<Fact> = [
    :left(:bruno, :metro), :entered(:ada, :metro), :never_used(:ada, :metro),
    :never_used(:ada, :dance), :nobody_left(:metro), :nobody_entered(:metro), :was_first(:dov),
    :was_last(:ada), :earlier(:dov, :ada), :earlier(:ada, :pip), :just_before(:ada, :dov),
    :just_before(:bruno, :ada), :same_end(:bruno, :dov),
  ]
  expect facts.filter(fact => fact.holds(crossings)) == []
}
