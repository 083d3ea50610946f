test "the picture's clocks still move smoothly after a week" {
  var world = World()
  world.simulation.steps = 60 * 604_830
  world.blood_travel = 604_830.0
  camera = Camera2d { top_left: vec2(0, 0), size: vec2(1, 1) }
  before = world.stage(camera, 1)
  world.step()
  after = world.stage(camera, 1)
  expect (after.time - before.time - step_seconds).abs() < 0.0005
  expect (after.blood_travel - before.blood_travel - step_seconds).abs() < 0.0005
}

// The sacs still swell and shrink a little, as they trade gas with the blood.
test "nothing is shown going in or out of a pinched windpipe" {
  set_time_limit(120s)
  var world = World()
  world.simulation.rhythm.rate = 40
  world.simulation.rhythm.depth = 1000
  for _ in 0..180 { world.step() }

  // Five seconds is long enough for the last breath's puff to fade.
  world.toggle_pinch(1)
  for _ in 0..330 { world.step() }
  expect world.room.motes.count(mote => mote.velocity != Vec2.zero()) == 0
  expect world.draft.abs() < 0.000_001
}

test "the draft carries in what a breath takes from the room, and then carries it out" {
  var world = World()
  for (pull, expected) in [(300.0, 0.3), (100.0, -0.2)] {
    world.simulation.diaphragm.hold(pull)
    var liters = 0.0
    for _ in 0..45 {
      world.step()
      liters += world.draft / 60.0
    }

    expect (liters - expected).abs() < 0.002
  }
}

test "each close-up has oxygen going into the blood, and carbon dioxide coming out" {
  var world = World()
  for _ in 0..240 { world.step() }
  crossings = world.probes[each(0, 1)].crossings
  expect crossings.count(crossing => crossing.kind == :oxygen) >= 5
  expect crossings.count(crossing => crossing.kind == :carbon_dioxide) >= 5
  expect crossings.all(crossing => crossing.is_into_blood == (crossing.kind == :oxygen))
}
