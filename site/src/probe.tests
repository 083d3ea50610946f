test "molecules cross in the number and direction that the gas did, and then go" {
  var probe = Probe { cell: 0 }
  before = Mix { oxygen: 1000, carbon_dioxide: 1000 }
  for _ in 0..2 {
    probe.step(0.1, before, Mix { oxygen: 800, carbon_dioxide: 1100 })
  }

  expect probe.crossings.map(crossing => crossing.kind) == [:oxygen, :oxygen, :carbon_dioxide]
  expect probe.crossings.map(crossing => crossing.is_into_blood) == [true, true, false]

  probe.step(2, before, before)
  expect probe.crossings.is_empty()
}
