import ./diaphragm { Pattern, Rhythm }

fn report_after(seconds: Int, edit world: World) -> Report {
  for _ in 0..seconds * 60 { world.step() }
  Report(world)
}

test "the story follows the way of breathing" {
  var world = World()
  for pattern in Pattern.all {
    world.set_rhythm(pattern.rhythm)
    expect Report(world).story.name == pattern.name
  }

  world.hold_diaphragm(100.0)
  expect Report(world).story == :by_hand
  world.toggle_pinch(3)
  expect Report(world).story == :pinched
}

test "a runner who breathes calmly has every sac stale, and is told to breathe more" {
  set_time_limit(120s)
  var world = World()
  expect Report(world).stale_sacs == 0
  world.set_activity(:running)
  report = report_after(7, edit world)
  expect report.stale_sacs == report.sacs and report.story == :starved
}

// The blood takes more oxygen than it leaves carbon dioxide, and the room makes up the difference.
test "a little air seeps into a held breath, and the words allow for it" {
  var world = World()
  world.set_rhythm(Pattern.held.rhythm)
  before = world.simulation.person.tally().room.volume()
  report = report_after(5, edit world)
  expect 10_000_000 < before - world.simulation.person.tally().room.volume() < 20_000_000
  expect not report.story.words.contains("No air")
}

// The stories that are told, in order, if the readouts are updated about as often as the page does.
fn stories_during(seconds: Int, edit world: World, edit report: Report) -> List<Story> {
  var stories: List<Story> = [report.story]
  for _ in 0..seconds * 60 / 8 {
    for _ in 0..8 { world.step() }
    report = Report(world, earlier: report)
    if stories.last() != report.story { stories.push(report.story) }
  }

  stories
}

test "a runner who is short of air is warned once, until the breaths are enough" {
  set_time_limit(10m)
  (rate, depth) = each((5, 1500), (8, 1000), (16, 900), (30, 500), (40, 420))
  var world = World()
  world.set_activity(:running)
  world.set_rhythm(Rhythm { rate, depth })
  var report = Report(world)
  expect stories_during(25, edit world, edit report)[1..] == [:starved]

  world.set_rhythm(Rhythm { rate: 30, depth: 1200 })
  expect stories_during(8, edit world, edit report) == [:starved, :deep]
}

test "the stale sacs are just those behind a pinch, and each close-up has its own sac's readouts" {
  set_time_limit(120s)
  var world = World()
  branch = world.worth_pinching()[0]
  world.toggle_pinch(branch)
  behind = world.sacs_by_distance.filter(cell => world.simulation.person.airway.is_cut_off[cell])
  sac = copy world.anatomy.shapes[behind[0]]
  world.move_ring(0, sac.to)

  report = report_after(20, edit world)
  expect report.stale_sacs == world.anatomy.shapes[branch].feeds
  expect report.watched[0].distance == sac.distance
  expect report.watched[0].oxygen < 8.0 and report.watched[1].oxygen > 13.0
}

test "a sac counts as stale once it has under 10% oxygen" {
  set_time_limit(120s)
  var world = World()
  world.toggle_pinch(1)
  for _ in 0..20 {
    report = report_after(1, edit world)
    sacs = world.simulation.person.airway.sacs()
    expect report.stale_sacs == sacs.count(sac => sac.oxygen * 10 < sac.volume())
  }

  expect Report(world).stale_sacs == 2620
}
