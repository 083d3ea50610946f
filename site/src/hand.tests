import shading { vec2 }

fn run(edit world: World, steps: Int) {
  for _ in 0..steps { world.step() }
}

test "dragging the diaphragm a fifth of its travel draws in a fifth of the deepest breath" {
  var world = World(), hand = Hand()
  hand.press(edit world, vec2(-20, 81))
  hand.move(edit world, vec2(-25, 83.2))
  run(edit world, 30)
  expect (world.inhaled - 300.0).abs() < 1.0

  hand.let_go(edit world)
  run(edit world, 120)
  expect world.inhaled < 3.0
}

test "taking hold of the handle partway through a breath keeps that breath" {
  var world = World(), hand = Hand()
  run(edit world, 60)
  before = world.inhaled
  hand.press(edit world, copy world.handle())
  run(edit world, 30)
  expect before > 200.0 and (world.inhaled - before).abs() < 1.0
}

test "a press in the room takes hold of nothing" {
  var world = World(), hand = Hand()
  hand.press(edit world, vec2(-55, 5))
  expect not hand.is_gripping() and world.simulation.diaphragm.follows_rhythm()
}

fn tap(edit world: World, at: Vec2) {
  var hand = Hand()
  hand.press(edit world, at)
  hand.let_go(edit world, is_tap: true)
}

test "a tap on one lung's tube stops that lung alone, and a tap beside the pinch lets it go" {
  var world = World()
  tap(edit world, vec2(-7, 43))
  run(edit world, 110)
  for cell in world.anatomy.first_sac..world.anatomy.shapes.size {
    has_swelled = world.simulation.person.airway.air[cell].volume() > 400_000
    expect has_swelled == (world.anatomy.shapes[cell].to.x > 0)
  }

  tap(edit world, vec2(-8.5, 44))
  expect world.pinched().is_empty()
}

test "a tap that lets one pinch go leaves the other lung shut" {
  var world = World()
  for x in [-7, 7, -7] { tap(edit world, vec2(F32(x), 43)) }
  run(edit world, 110)
  for cell in world.anatomy.first_sac..world.anatomy.shapes.size {
    has_swelled = world.simulation.person.airway.air[cell].volume() > 400_000
    expect has_swelled == (world.anatomy.shapes[cell].to.x < 0)
  }
}

test "a tap on one of a pinch's fingers lets it go" {
  var world = World()
  tap(edit world, vec2(-7, 43))
  tap(edit world, vec2(-10.5, 40.2))
  expect world.pinched() == []
}

test "a pinch that covers a ring can be let go" {
  var world = World()
  tap(edit world, vec2(-12, 47))
  world.move_ring(0, vec2(-12, 47))
  tap(edit world, vec2(-12, 47))
  expect world.pinched() == []
}

test "a tap on a thin tube leaves the trunk beside it open" {
  var world = World()
  thin = copy world.anatomy.shapes[2529]
  tap(edit world, thin.from.mix(thin.to, 0.1))
  expect world.pinched().map(cell => world.anatomy.shapes[cell].feeds) == [thin.feeds]
}

test "with the windpipe pinched, a pull draws no air" {
  var world = World()
  tap(edit world, vec2(0, 20))
  world.hold_diaphragm(1500.0)
  run(edit world, 40)
  expect world.inhaled.abs() < 5.0 and world.handle_drop() > 10.0
}

test "a drag across a tube pinches nothing" {
  var world = World(), hand = Hand()
  hand.press(edit world, vec2(0, 20))
  hand.let_go(edit world)
  expect world.pinched().is_empty()
}

test "a close-up's ring can be dragged to a sac in the other lung" {
  var world = World(), hand = Hand()
  hand.press(edit world, copy world.ring(1))
  hand.move(edit world, vec2(-40, 60))
  expect (world.ring(1) - vec2(-40, 60)).length() < 1.5 and world.ring(0).x > 0
}

test "every part of a pinch that's drawn can be tapped, in a full chest or an empty one" {
  set_time_limit(120s)
  var world = World()
  world.hold_diaphragm(each(0.0, 1500.0))
  run(edit world, 40)

  for cell in 1..world.anatomy.first_sac by 7 {
    shape = copy world.anatomy.shapes[cell]
    if shape.feeds < thinnest { continue }
    middle = chest.stretched(shape.middle(), world.fullness())
    world.toggle_pinch(cell)
    world.move_ring(0, middle)

    grid = List.filled_by(900, k => vec2(F32(k % 30), F32(k / 30)) * 0.5 - 7.25)
    drawn = grid.filter(offset => shape.outside_fingers(offset) < -0.01)
    expect drawn.size > 20
    for offset in drawn { expect target_at(world, middle + offset) == :tube(cell) }
    world.release_all()
  }
}

// Whether one of many discs along a cell covers a point.
fn covers(shape: Shape, at: Vec2) -> Bool {
  List
    .filled_by(51, k => shape.from.mix(shape.to, F32(k) / 50))
    .any(center => (at - center).length() < shape.radius())
}

test "a pointer that's on a tube picks one that's under it" {
  set_time_limit(120s)
  world = World()
  shapes = world.anatomy.shapes
  for shape in shapes.filter(tube => tube.feeds >= thinnest) {
    for along in [0.1, 0.5, 0.9] {
      at = shape.from.mix(shape.to, F32(along))
      expect tube_at(world, at) is :tube(cell) and covers(shapes[cell], at)
    }
  }
}
