test "the picture's clocks still move smoothly after a week" {
  var world = World()
  world.simulation.steps = 60 * 604_830
  world.blood_travel = 604_830.0
  camera = Camera2d { top_left: vec2(0, 0), size: vec2(1, 1) }
  before = world.stage(camera, 1)
  world.step()
  after = world.stage(camera, 1)
  expect (after.time - before.time - step_seconds).abs() < 0.0005
  expect (after.blood_travel - before.blood_travel - step_seconds).abs() < 0.0005
}
