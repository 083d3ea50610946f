import shading { Camera2d }
import ./diaphragm { Depth }
import ./ledger
import ./scene/paint { Stage }

test "the picture's clocks still move smoothly after a week" {
  var world = World()
  world.simulation.steps = 60 * 604_830
  world.blood_travel = 604_830.0
  camera = Camera2d { top_left: vec2(0, 0), size: vec2(1, 1) }
  before = Stage(world, camera, 1, shows_breath: false)
  world.step()
  after = Stage(world, camera, 1, shows_breath: false)
  expect (after.time - before.time - step_seconds).abs() < 0.0005
  expect (after.blood_travel - before.blood_travel - step_seconds).abs() < 0.0005
}

// The sacs still swell and shrink a little, as they trade gas with the blood.
test "nothing is shown going in or out of a pinched windpipe" {
  set_time_limit(120s)
  var world = World()
  world.simulation.rhythm.rate = 40
  world.simulation.rhythm.depth = 1000
  for _ in 0..180 { world.step() }

  // Five seconds is long enough for the last breath's puff to fade.
  world.toggle_pinch(1)
  for _ in 0..330 { world.step() }
  expect world.motes.floating.count(mote => mote.velocity != Vec2.zero()) == 0
  expect world.draft.abs() < 0.000_001
}

test "the draft carries in what a breath takes from the room, and then carries it out" {
  var world = World()
  for (pull, expected) in [(300.0, 0.3), (100.0, -0.2)] {
    world.simulation.diaphragm.hold(pull)
    var liters = 0.0
    for _ in 0..45 {
      world.step()
      liters += world.draft / 60.0
    }

    expect (liters - expected).abs() < 0.002
  }
}

test "each close-up has oxygen going into the blood, and carbon dioxide coming out" {
  var world = World()
  for _ in 0..240 { world.step() }
  crossings = world.probes[each(0, 1)].crossings
  expect crossings.count(crossing => crossing.kind == :oxygen) >= 5
  expect crossings.count(crossing => crossing.kind == :carbon_dioxide) >= 5
  expect crossings.all(crossing => crossing.is_into_blood == (crossing.kind == :oxygen))
}

type Move =
  | breathe(Rhythm)
  | work(Activity)
  | pull(Depth)
  | let_go
  | pinch(u8)
  | release_all
  | clear_air
  | watch(is_upper: Bool, x: i8, y: u8)

type Lesson = List<Move> where it.size <= 6

fn World.make(edit self, move: Move) {
  match move {
    :breathe(rhythm) => @set_rhythm(rhythm)
    :work(activity) => @set_activity(activity)
    :pull(depth) => @hold_diaphragm(F64(depth))
    :let_go => @let_diaphragm_go()
    :pinch(cell) => @toggle_pinch(Int(cell) + 1)
    :release_all => @release_all()
    :clear_air => @clear_air()
    :watch(is_upper, x, y) => @move_ring(if is_upper { 0 } else { 1 }, vec2(F32(x), F32(y)))
  }
}

// These are what the proofs leave out. A float could drift or become NaN, and a list could grow for
// ever. And wall.tests supposes that a sac keeps its nitrogen.
fn World.run_soundly(edit self, steps: Int) {
  for _ in 0..steps { @step() }
  expect -0.2 < @fullness() < 1.2 and @draft.abs() < 5.0
  expect @motes.floating.size < 4000 and @probes.all(watcher => watcher.crossings.size < 1000)
  expect @simulation.person.airway.sacs().all(sac => sac.nitrogen >= sac_volume * 2 / 3)
}

test "nothing that a pupil does upsets the world" (lesson: Lesson) {
  set_time_limit(10m)
  var world = World()
  for move in lesson {
    world.make(move)
    world.run_soundly(20)
  }
}

test "a runner who is choked for a minute gets well in another" {
  set_time_limit(10m)
  var world = World()
  world.set_activity(:running)
  world.hold_diaphragm(each(0.0, 1500.0))
  world.run_soundly(60)
  world.toggle_pinch(1)
  world.let_diaphragm_go()
  for _ in 0..600 { world.run_soundly(6) }
  expect world.simulation.person.blood.saturation(0) < 0.05

  world.release_all()
  world.set_activity(:sitting)
  for _ in 0..600 { world.run_soundly(6) }
  expect world.simulation.person.blood.saturation(0) > 0.95
}

// These counts came from the program as it was before it followed breaths.
test "the same actions give the same gas table, to the nanoliter" {
  set_time_limit(120s)
  var world = World()
  moves: List<Move> = [
    :work(:walking),
    :pinch(40),
    :breathe(Rhythm { rate: 60, depth: 1500 }),
    :pull(700),
    :release_all,
    :let_go,
    :breathe(Rhythm { rate: 40, depth: 200 }),
    :work(:running),
  ]

  for move in moves {
    world.make(move)
    world.run_soundly(150)
  }

  expect ledger.lines(world.simulation.person)[..4].map(line => (line.oxygen, line.carbon_dioxide))
    == [
      (8_359_848_486_057, 16_162_749_112),
      (103_167_056, 69_335_866),
      (145_147_281, 260_915_705),
      (15_407_942, 39_611_461),
    ]
}

// During a pause, a pupil can let go, clear and pinch again before the sacs refill. Each time the
// blood takes their new oxygen, and leaves them smaller.
test "a sac that's cleared and pinched again and again still comes to a balance with its blood" {
  set_time_limit(10m)
  var world = World()
  world.set_rhythm(Rhythm { rate: 30, depth: 1200 })
  world.set_activity(:running)
  branch = world.worth_pinching()[0]
  for _ in 0..20 {
    world.release_all()
    world.clear_air()
    world.toggle_pinch(branch)
    for _ in 0..300 { world.step() }
  }

  sac = world.sacs_by_distance.filter(cell => world.simulation.person.airway.is_cut_off[cell])[0]
  before = copy world.simulation.person.airway.air[sac]
  world.step()
  after = copy world.simulation.person.airway.air[sac]
  expect before.volume() < sac_volume / 8
  expect (after.carbon_dioxide - before.carbon_dioxide).abs() < before.carbon_dioxide / 100

  world.release_all()
  for _ in 0..300 { world.step() }
  world.run_soundly(1)
}
