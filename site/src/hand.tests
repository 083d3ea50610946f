import shading { vec2 }
import ./helpers/stepping { laptop, run }

test "dragging the diaphragm a fifth of its travel draws in a fifth of the deepest breath" {
  var world = World(), hand = Hand()
  hand.press(edit world, laptop, vec2(-20, 81))
  hand.move(edit world, vec2(-25, 83.2))
  run(edit world, 30)
  expect (world.inhaled - 300.0).abs() < 1.0

  hand.let_go(edit world)
  run(edit world, 120)
  expect world.inhaled < 3.0
}

test "taking hold of the handle partway through a breath keeps that breath" {
  var world = World(), hand = Hand()
  run(edit world, 60)
  before = world.inhaled
  hand.press(edit world, laptop, copy world.handle())
  run(edit world, 30)
  expect before > 200.0 and (world.inhaled - before).abs() < 1.0
}

test "a press in the room takes hold of nothing" {
  var world = World(), hand = Hand()
  hand.press(edit world, laptop, vec2(-55, 5))
  expect not hand.is_gripping() and world.simulation.diaphragm.follows_rhythm()
}

fn tap(edit world: World, at: Vec2) {
  var hand = Hand()
  hand.press(edit world, laptop, at)
  hand.let_go(edit world, is_tap: true)
}

test "a tap on one lung's tube stops that lung alone, and a tap beside the pinch lets it go" {
  var world = World()
  tap(edit world, vec2(-7, 43))
  run(edit world, 110)
  for cell in world.anatomy.first_sac..world.anatomy.shapes.size {
    has_swelled = world.simulation.person.airway.air[cell].volume() > 400_000
    expect has_swelled == (world.anatomy.shapes[cell].to.x > 0)
  }

  tap(edit world, vec2(-8.5, 44))
  expect world.pinched_cells().is_empty()
}

test "a tap that lets one pinch go leaves the other lung shut" {
  var world = World()
  for x in [-7, 7, -7] { tap(edit world, vec2(F32(x), 43)) }
  run(edit world, 110)
  for cell in world.anatomy.first_sac..world.anatomy.shapes.size {
    has_swelled = world.simulation.person.airway.air[cell].volume() > 400_000
    expect has_swelled == (world.anatomy.shapes[cell].to.x < 0)
  }
}

test "a tap on one of a pinch's fingers lets it go" {
  var world = World()
  tap(edit world, vec2(-7, 43))
  tap(edit world, vec2(-10.5, 40.2))
  expect world.pinched_cells() == []
}

test "a pinch that covers a ring can be let go by its fingers, and not by the rest of the ring" {
  var world = World()
  tap(edit world, vec2(-12, 47))
  world.move_ring(0, vec2(-12, 47))
  (on_tube, on_finger) = (vec2(-12, 47), vec2(-11.1, 47.7))
  expect [on_tube, on_finger].all(at => (at - world.ring(0)).length() < 2.28)

  tap(edit world, on_tube)
  expect world.pinched_cells().size == 1
  tap(edit world, on_finger)
  expect world.pinched_cells() == []
}

test "a tap on a thin tube leaves the trunk beside it open" {
  var world = World()
  thin = copy world.anatomy.shapes[2529]
  tap(edit world, thin.from.mix(thin.to, 0.1))
  expect world.pinched_cells().map(cell => world.anatomy.shapes[cell].feeds) == [thin.feeds]
}

test "with the windpipe pinched, a pull draws no air" {
  var world = World()
  tap(edit world, vec2(0, 20))
  world.hold_diaphragm(1500.0)
  run(edit world, 40)
  expect world.inhaled.abs() < 5.0 and world.handle_drop() > 10.0
}

test "a drag across a tube pinches nothing" {
  var world = World(), hand = Hand()
  hand.press(edit world, laptop, vec2(0, 20))
  hand.let_go(edit world)
  expect world.pinched_cells().is_empty()
}

test "a close-up's ring can be dragged to a sac in the other lung" {
  var world = World(), hand = Hand()
  hand.press(edit world, laptop, copy world.ring(1))
  hand.move(edit world, vec2(-40, 60))
  expect (world.ring(1) - vec2(-40, 60)).length() < 1.5 and world.ring(0).x > 0
}
