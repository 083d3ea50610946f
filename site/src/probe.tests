test "molecules cross in the number and direction that the gas did, and then go" {
  var probe = Probe { cell: 0 }
  before = Mix { oxygen: 1000, carbon_dioxide: 1000 }
  for _ in 0..2 {
    probe.step(0.1, before, Mix { oxygen: 800, carbon_dioxide: 1100 })
  }

  expect probe.crossings.map(crossing => crossing.kind) == [:oxygen, :oxygen, :carbon_dioxide]
  expect probe.crossings.map(crossing => crossing.is_into_blood) == [true, true, false]

  probe.step(2, before, before)
  expect probe.crossings.is_empty()
}

type InSac = Int where 0 <= it <= 1000

test "the molecules add up to what crossed, to within one" (changes: List<(InSac, InSac)>) {
  var probe = Probe { cell: 0 }, crossed = 0
  for (before, after) in changes {
    probe.step(0, Mix { oxygen: before }, Mix { oxygen: after })
    crossed += before - after
    shown = probe.crossings.sum(crossing => if crossing.is_into_blood { 1 } else { -1 })
    expect (crossed - shown * per_molecule).abs() < per_molecule
  }
}
