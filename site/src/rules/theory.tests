test "someone's other door can't be chosen again" {
  var theory = Theory([:ada, :bruno])
  theory.set_door(:ada, :from, :metro)
  theory.set_door(:ada, :to, :dance)
  theory.set_door(:ada, :from, :dance)
  expect theory.evening().crossings == [Crossing(:ada, :metro, :dance)]
  expect theory.unfinished() == [Guess { walker: :bruno }]
}

test "a walker lands at the place they're moved to" {
  var theory = Theory([:ada, :bruno, :dov])
  theory.move(:ada, 1)
  expect theory.walkers() == [:bruno, :ada, :dov]
  theory.move(:dov, 0)
  expect theory.walkers() == [:dov, :bruno, :ada]
}
