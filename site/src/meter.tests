import ./anatomy/branching { Anatomy }
import ./diaphragm { Pattern }
import ./rules/samples { fork }
import ./simulation { Simulation }

fn breathing(pattern: Pattern) -> Simulation {
  Simulation { ..Simulation(Anatomy().tree()), rhythm: pattern.rhythm }
}

fn run(edit lungs: Simulation, time: Duration) {
  for _ in 0..time.ms() * 60 / 1000 {
    lungs.move_air()
    lungs.move_blood()
  }
}

fn pull(edit lungs: Simulation, depths: [F64]) {
  for depth in depths {
    lungs.diaphragm.hold(depth)
    run(edit lungs, 500ms)
  }
}

fn let_go(edit lungs: Simulation, time: Duration) {
  lungs.diaphragm.let_go()
  run(edit lungs, time)
}

fn shown(lungs: Simulation) -> Breath? { lungs.meter.shown(lungs.diaphragm) }

fn finished(lungs: Simulation) -> Breath? { lungs.meter.last_finished(lungs.diaphragm) }

// "About" allows 10 mL.
fn is_about(measured: Breath?, came_in: Int, in_tubes: Int, in_sacs: Int) -> Bool {
  found = measured?.figures else return false
  [found.came_in - came_in, found.in_tubes - in_tubes, found.in_sacs - in_sacs].all(
    error => error.abs() <= 10
  )
}

test "a breath is measured where the diaphragm turns back up, and not before" {
  var lungs = breathing(:calm)
  run(edit lungs, 1850ms)
  expect shown(lungs) is none
  run(edit lungs, 100ms)
  expect is_about(shown(lungs), 497, 159, 338)
  expect shown(lungs)?.manner == :steady(Pattern.calm.rhythm)
}

test "calm breaths reach every sac, and quick, shallow ones mostly stay in the tubes" {
  set_time_limit(120s)
  var lungs = breathing(:calm)
  run(edit lungs, 15s)
  expect is_about(shown(lungs), 497, 159, 338) and shown(lungs)?.figures.sacs_reached == 2620

  lungs.rhythm = Pattern.shallow.rhythm
  run(edit lungs, 15s)
  expect is_about(shown(lungs), 199, 144, 55)
  expect shown(lungs) is some(last) and (last.figures.sacs_reached - 1900).abs() <= 60
}

test "what came in is what the room lost, with a branch pinched or a body running" {
  var lungs = Simulation { ..breathing(:calm), activity: each(Activity.sitting, Activity.running) }
  lungs.person.set_pinched(41, each(false, true))
  run(edit lungs, 3500ms)

  var in_room = List<Int>()
  for _ in 0..42 {
    run(edit lungs, 50ms)
    if lungs.meter.inhale is not none { in_room.push(lungs.person.tally().room.volume()) }
  }

  run(edit lungs, 500ms)
  lost = (in_room[0] - in_room[in_room.size - 1]) / 1_000_000
  expect shown(lungs) is some(last) and (last.figures.came_in - lost).abs() <= 2
}

test "with the windpipe pinched, a breath brings nothing in" {
  set_time_limit(120s)
  var lungs = breathing(:calm)
  run(edit lungs, each(4500ms, 7s))
  lungs.person.set_pinched(each(1, 4), true)
  run(edit lungs, 10s)
  last = shown(lungs) else panic("no breath was measured")
  expect last.figures.came_in == 0 and last.figures.sacs_reached == 0 and last.pinches == 1
}

test "Hold leaves the last breath up, and the one that it interrupted ends as mixed" {
  set_time_limit(120s)
  var lungs = breathing(:calm)
  run(edit lungs, 16s)
  before = shown(lungs)
  lungs.rhythm = Pattern.held.rhythm
  run(edit lungs, 1m)
  expect before is not none and shown(lungs) == before

  lungs.rhythm = Pattern.calm.rhythm
  run(edit lungs, 1s)
  expect shown(lungs)?.manner == :mixed
}

test "every breath of a rhythm that's left alone is a steady one" {
  rhythm = Rhythm { rate: each(1..61), depth: each(10, 1500) }
  var lungs = Simulation { ..Simulation(fork()), rhythm }
  for _ in 0..3 {
    run(edit lungs, 1m / rhythm.rate)
    expect shown(lungs)?.manner == :steady(rhythm)
  }
}

test "whenever the rhythm is changed, no part of a breath passes for a whole one" {
  set_time_limit(10m)
  (first, second) = each((Pattern.calm, Pattern.shallow), (Pattern.shallow, Pattern.calm))
  var lungs = breathing(first)
  run(edit lungs, 1m / first.rhythm.rate * each(1..8) / 8)
  lungs.rhythm = second.rhythm
  for _ in 0..2000 / second.rhythm.rate {
    run(edit lungs, 50ms)
    if shown(lungs) is some(last) and last.manner is :steady(rhythm) {
      expect (last.figures.came_in - rhythm.depth).abs() <= 10
    }
  }

  expect shown(lungs)?.manner == :steady(second.rhythm)
}

test "the figures follow a hand, and easing back a little doesn't end its breath" {
  var lungs = breathing(each(Pattern.calm, Pattern.held))
  pull(edit lungs, [60.0])
  expect is_about(shown(lungs), 60, 60, 0)
  expect shown(lungs)?.figures.in_sacs == 0 and shown(lungs)?.figures.sacs_reached == 0

  pull(edit lungs, [600.0, 570.0])
  expect is_about(shown(lungs), 570, 140, 430) and finished(lungs) is none
  pull(edit lungs, [1000.0])
  let_go(edit lungs, 1s)
  expect is_about(finished(lungs), 990, 159, 831) and finished(lungs)?.manner == :by_hand
}

test "a rise of 50 mL ends a hand's breath, which is measured at its deepest" {
  var lungs = breathing(:held)
  pull(edit lungs, [600.0, 575.0, 551.0])
  expect finished(lungs) is none
  pull(edit lungs, [550.0])
  expect is_about(finished(lungs), 600, 159, 441) and shown(lungs) == finished(lungs)

  // The next one counts from there.
  pull(edit lungs, [650.0])
  expect is_about(shown(lungs), 100, 100, 0) and is_about(finished(lungs), 600, 159, 441)
}

test "a pull of under 50 mL isn't reported, and doesn't spoil the rhythm's next breath" {
  var lungs = breathing(:calm)
  run(edit lungs, 3750ms)
  before = shown(lungs)
  pull(edit lungs, [49.0])
  expect shown(lungs) == before
  let_go(edit lungs, 4s)
  expect shown(lungs) == before
  run(edit lungs, 1s)
  expect shown(lungs) != before and shown(lungs)?.manner == :steady(Pattern.calm.rhythm)
}

test "a pull of 50 mL is reported, though the diaphragm never quite gets back" {
  var lungs = breathing(:held)
  pull(edit lungs, [50.0])
  let_go(edit lungs, 4s)
  expect is_about(lungs.meter.ended, 50, 50, 0)
}

test "a hand that takes over a rhythm's breath makes all of it by hand" {
  var lungs = breathing(:calm)
  run(edit lungs, 1s)
  pull(edit lungs, [800.0])
  let_go(edit lungs, 1s)
  expect is_about(finished(lungs), 800, 159, 641) and finished(lungs)?.manner == :by_hand
}

test "a hand that only holds a breath on its way out doesn't begin another" {
  var lungs = breathing(:calm)
  run(edit lungs, 2500ms)
  pull(edit lungs, [lungs.diaphragm.pull + 0.002])
  expect lungs.meter.inhale is none
}

test "a breath that's let go is finished at once, unless a hand goes on with it" {
  var lungs = breathing(:held)
  pull(edit lungs, [300.0])
  let_go(edit lungs, each(0s, 50ms))
  expect is_about(finished(lungs), 300, 157, 143) and shown(lungs) == finished(lungs)
  pull(edit lungs, [600.0])
  expect is_about(shown(lungs), 590, 159, 431) and finished(lungs) is none
}

test "a held breath comes in once the windpipe is let go, even if the hand has wavered" {
  var lungs = breathing(:held)
  lungs.person.set_pinched(3, true)
  pull(edit lungs, [each(600.0, 630.0), 600.0])
  expect shown(lungs)?.figures.came_in == 0

  lungs.person.set_pinched(3, false)
  run(edit lungs, 3s)
  expect is_about(shown(lungs), 597, 159, 438)
  let_go(edit lungs, 1s)
  expect is_about(finished(lungs), 597, 159, 438) and finished(lungs)?.pinches == 0
}

fn flow(lungs: Simulation) -> Int? { lungs.meter.flow_to_sacs(lungs.diaphragm, lungs.rhythm) }

test "the flow is unknown after each change of rhythm, until a whole breath has been taken" {
  var lungs = breathing(:calm)
  expect flow(lungs) is none
  run(edit lungs, 4s)
  expect shown(lungs) is some(last) and flow(lungs) == last.figures.in_sacs * 16

  lungs.rhythm = each(Rhythm { rate: 0, depth: 500 }, Rhythm { rate: 16, depth: 0 })
  expect flow(lungs) == 0
  run(edit lungs, 500ms)
  lungs.rhythm = Pattern.calm.rhythm
  expect flow(lungs) is none
  run(edit lungs, 100ms)
  lungs.rhythm.rate = 20
  run(edit lungs, 2s)
  expect shown(lungs)?.manner == :mixed and flow(lungs) is none
  run(edit lungs, 3s)
  expect shown(lungs) is some(next) and flow(lungs) == next.figures.in_sacs * 20
}

test "a hand's breath has no flow, until a rate of zero is chosen after it" {
  var lungs = breathing(each(Pattern.calm, Pattern.held))
  run(edit lungs, 3750ms)
  pull(edit lungs, [400.0])
  expect flow(lungs) is none
  let_go(edit lungs, each(0s, 1s))
  expect flow(lungs) is none
  lungs.rhythm = Rhythm { rate: 0, depth: 300 }
  expect flow(lungs) == 0
  run(edit lungs, 4s)
  expect flow(lungs) == 0
}
