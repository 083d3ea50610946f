import ./diaphragm { Pattern }

fn report_after(seconds: Int, edit world: World) -> Report {
  for _ in 0..seconds * 60 { world.step() }
  Report(world)
}

test "the story follows the way of breathing" {
  var world = World()
  for pattern in Pattern.all {
    world.set_rhythm(pattern.rhythm)
    expect Report(world).story.name == pattern.name
  }

  world.hold_diaphragm(100.0)
  expect Report(world).story == :by_hand
  world.toggle_pinch(3)
  expect Report(world).story == :pinched
}

test "a runner who breathes calmly has every sac stale, and is told to breathe more" {
  set_time_limit(120s)
  var world = World()
  expect Report(world).stale_sacs == 0
  world.set_activity(:running)
  report = report_after(7, edit world)
  expect report.stale_sacs == report.sacs and report.story == :starved
}
