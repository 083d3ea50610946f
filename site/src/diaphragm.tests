fn run(edit diaphragm: Diaphragm, pattern: Pattern, steps: Int) {
  for _ in 0..steps { diaphragm.step(pattern.rhythm, 1.0 / 60.0) }
}

expect each(Pattern.calm, Pattern.shallow, Pattern.deep).rhythm.liters_a_minute() == 8.0

test "forty breaths a minute go in and out in a second and a half" {
  var diaphragm = Diaphragm()
  run(edit diaphragm, :shallow, 45)
  expect 198.0 < diaphragm.pull <= 200.0
  run(edit diaphragm, :shallow, 45)
  expect 0.0 <= diaphragm.pull < 2.0
}

// The liters that a rhythm draws in over a minute, once it has had a second to settle.
fn liters_drawn(rhythm: Rhythm) -> F64 {
  var diaphragm = Diaphragm(), drawn = 0.0
  for step in -60..3600 {
    before = diaphragm.pull
    diaphragm.step(rhythm, 1.0 / 60.0)
    if step >= 0 { drawn += max(diaphragm.pull - before, 0.0) }
  }

  drawn / 1000.0
}

test "sixty of the deepest breaths draw in about ninety liters" {
  expect 89.0 < liters_drawn(Rhythm { rate: 60, depth: 1500 }) <= 90.0
}

// The diaphragm lags a thirtieth of a second, which rounds about 1% off the quickest breaths.
test "every rhythm draws in the liters that it's said to" (rhythm: Rhythm) {
  said = rhythm.liters_a_minute()
  expect (liters_drawn(rhythm) - said).abs() <= said * 0.012
}

test "a held breath stays where it was" {
  var diaphragm = Diaphragm()
  run(edit diaphragm, :deep, 200)
  before = diaphragm.pull
  run(edit diaphragm, :held, 200)
  expect diaphragm.pull == before > 900.0
}

test "a hand takes over, but can't pull past the deepest breath" {
  var diaphragm = Diaphragm()
  diaphragm.hold(9000.0)
  run(edit diaphragm, :calm, 60)
  expect 1499.0 < diaphragm.pull <= 1500.0
}

test "when it's let go it relaxes, and then takes up the rhythm" {
  var diaphragm = Diaphragm()
  diaphragm.hold(1000.0)
  run(edit diaphragm, :shallow, 60)
  diaphragm.let_go()
  run(edit diaphragm, :shallow, 179)
  expect diaphragm.pull < 1.0
  run(edit diaphragm, :shallow, 46)
  expect diaphragm.pull > 198.0
}
