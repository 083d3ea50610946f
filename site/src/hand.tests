import shading { vec2 }

fn run(edit world: World, steps: Int) {
  for _ in 0..steps { world.step() }
}

test "dragging the diaphragm a fifth of its travel draws in a fifth of the deepest breath" {
  var world = World(), hand = Hand()
  hand.press(edit world, vec2(-20, 81))
  hand.move(edit world, vec2(-25, 83.2))
  run(edit world, 30)
  expect (world.inhaled - 300.0).abs() < 1.0

  hand.let_go(edit world)
  run(edit world, 120)
  expect world.inhaled < 3.0
}

test "taking hold of the handle partway through a breath keeps that breath" {
  var world = World(), hand = Hand()
  run(edit world, 60)
  before = world.inhaled
  hand.press(edit world, copy world.handle())
  run(edit world, 30)
  expect before > 200.0 and (world.inhaled - before).abs() < 1.0
}

test "a press in the room takes hold of nothing" {
  var world = World(), hand = Hand()
  hand.press(edit world, vec2(-55, 5))
  expect not hand.is_gripping() and world.simulation.diaphragm.follows_rhythm()
}
