import ./anatomy/branching { Anatomy }
import ./diaphragm { Pattern }
import ./rules/samples { fork }
import ./simulation { Simulation }

fn breathing(pattern: Pattern) -> Simulation {
  Simulation { ..Simulation(Anatomy().tree()), rhythm: pattern.rhythm }
}

fn run(edit lungs: Simulation, time: Duration) {
  for _ in 0..time.ms() * 60 / 1000 {
    lungs.move_air()
    lungs.move_blood()
  }
}

fn pull(edit lungs: Simulation, depths: [F64]) {
  for depth in depths {
    lungs.diaphragm.hold(depth)
    run(edit lungs, 500ms)
  }
}

fn let_go(edit lungs: Simulation, time: Duration) {
  lungs.let_diaphragm_go()
  run(edit lungs, time)
}

fn shown(lungs: Simulation) -> Breath? { lungs.meter.shown(lungs.diaphragm) }

fn finished(lungs: Simulation) -> Breath? { lungs.meter.last_finished(lungs.diaphragm) }

// "About" allows 10 mL.
fn is_about(measured: Breath?, came_in: Int, in_tubes: Int, in_sacs: Int) -> Bool {
  found = measured?.figures else return false
  [found.came_in - came_in, found.in_tubes - in_tubes, found.in_sacs - in_sacs].all(
    error => error.abs() <= 10
  )
}

test "a breath is measured where the diaphragm turns back up, and not before" {
  var lungs = breathing(:calm)
  run(edit lungs, 1850ms)
  expect shown(lungs) is none
  run(edit lungs, 100ms)
  expect is_about(shown(lungs), 497, 159, 338)
  expect shown(lungs)?.manner == :steady(Pattern.calm.rhythm)
}

test "calm breaths reach every sac, and quick, shallow ones mostly stay in the tubes" {
  set_time_limit(120s)
  var lungs = breathing(:calm)
  run(edit lungs, 15s)
  expect is_about(shown(lungs), 497, 159, 338) and shown(lungs)?.figures.sacs_reached == 2620

  lungs.rhythm = Pattern.shallow.rhythm
  run(edit lungs, 15s)
  expect is_about(shown(lungs), 199, 144, 55)
  expect shown(lungs) is some(last) and (last.figures.sacs_reached - 1900).abs() <= 60
}

test "what came in is what the room lost, with a branch pinched or a body running" {
  var lungs = Simulation { ..breathing(:calm), activity: each(Activity.sitting, Activity.running) }
  lungs.person.set_pinched(41, each(false, true))
  run(edit lungs, 3500ms)

  var in_room = List<Int>()
  for _ in 0..42 {
    run(edit lungs, 50ms)
    if lungs.meter.inhale is not none { in_room.push(lungs.person.tally().room.volume()) }
  }

  run(edit lungs, 500ms)
  lost = (in_room[0] - in_room[in_room.size - 1]) / 1_000_000
  expect shown(lungs) is some(last) and (last.figures.came_in - lost).abs() <= 2
}

test "with the windpipe pinched, a breath brings nothing in" {
  set_time_limit(120s)
  var lungs = breathing(:calm)
  run(edit lungs, each(4500ms, 7s))
  lungs.person.set_pinched(each(1, 4), true)
  run(edit lungs, 10s)
  last = shown(lungs) else panic("no breath was measured")
  expect last.figures.came_in == 0 and last.figures.sacs_reached == 0 and last.pinches == 1
}

test "Hold leaves the last breath up, and the one that it interrupted ends as mixed" {
  set_time_limit(120s)
  var lungs = breathing(:calm)
  run(edit lungs, 16s)
  before = shown(lungs)
  lungs.rhythm = Pattern.held.rhythm
  run(edit lungs, 1m)
  expect before is not none and shown(lungs) == before

  lungs.rhythm = Pattern.calm.rhythm
  run(edit lungs, 1s)
  expect shown(lungs)?.manner == :mixed
}

test "every breath of a rhythm that's left alone is a steady one" {
  rhythm = Rhythm { rate: each(1..61), depth: each(10, 1500) }
  var lungs = Simulation { ..Simulation(fork()), rhythm }
  for _ in 0..3 {
    run(edit lungs, 1m / rhythm.rate)
    expect shown(lungs)?.manner == :steady(rhythm)
  }
}

test "whenever the rhythm is changed, no part of a breath passes for a whole one" {
  set_time_limit(10m)
  (first, second) = each((Pattern.calm, Pattern.shallow), (Pattern.shallow, Pattern.calm))
  var lungs = breathing(first)
  run(edit lungs, 1m / first.rhythm.rate * each(1..8) / 8)
  lungs.rhythm = second.rhythm
  for _ in 0..2000 / second.rhythm.rate {
    run(edit lungs, 50ms)
    if shown(lungs) is some(last) and last.manner is :steady(rhythm) {
      expect (last.figures.came_in - rhythm.depth).abs() <= 10
    }
  }

  expect shown(lungs)?.manner == :steady(second.rhythm)
}

test "the figures follow a hand, and easing back a little doesn't end its breath" {
  var lungs = breathing(each(Pattern.calm, Pattern.held))
  pull(edit lungs, [60.0])
  expect is_about(shown(lungs), 60, 60, 0)
  expect shown(lungs)?.figures.in_sacs == 0 and shown(lungs)?.figures.sacs_reached == 0

  pull(edit lungs, [600.0, 570.0])
  expect is_about(shown(lungs), 570, 140, 430) and finished(lungs) is none
  pull(edit lungs, [1000.0])
  let_go(edit lungs, 1s)
  expect is_about(finished(lungs), 990, 159, 831) and finished(lungs)?.manner == :by_hand
}

test "a rise of 50 mL ends a hand's breath, which is measured at its deepest" {
  var lungs = breathing(:held)
  pull(edit lungs, [600.0, 575.0, 551.0])
  expect finished(lungs) is none
  pull(edit lungs, [550.0])
  expect is_about(finished(lungs), 600, 159, 441) and shown(lungs) == finished(lungs)

  // The next one counts from there.
  pull(edit lungs, [650.0])
  expect is_about(shown(lungs), 100, 100, 0) and is_about(finished(lungs), 600, 159, 441)
}

test "a pull of under 50 mL isn't reported, and doesn't spoil the rhythm's next breath" {
  var lungs = breathing(:calm)
  run(edit lungs, 3750ms)
  before = shown(lungs)
  pull(edit lungs, [49.0])
  expect shown(lungs) == before
  let_go(edit lungs, 4s)
  expect shown(lungs) == before
  run(edit lungs, 1s)
  expect shown(lungs) != before and shown(lungs)?.manner == :steady(Pattern.calm.rhythm)
}

test "a pull of 50 mL is reported, though the diaphragm never quite gets back" {
  var lungs = breathing(:held)
  pull(edit lungs, [50.0])
  let_go(edit lungs, 4s)
  expect is_about(lungs.meter.ended, 50, 50, 0)
}

test "a hand that takes over a rhythm's breath makes all of it by hand" {
  var lungs = breathing(:calm)
  run(edit lungs, 1s)
  pull(edit lungs, [800.0])
  let_go(edit lungs, 1s)
  expect is_about(finished(lungs), 800, 159, 641) and finished(lungs)?.manner == :by_hand
}

test "a hand that only holds a breath on its way out doesn't begin another" {
  var lungs = breathing(:calm)
  run(edit lungs, 2500ms)
  pull(edit lungs, [lungs.diaphragm.pull + 0.002])
  expect lungs.meter.inhale is none
}

test "a breath that's let go is finished at once, unless a hand goes on with it" {
  var lungs = breathing(:held)
  pull(edit lungs, [300.0])
  let_go(edit lungs, each(0s, 50ms))
  expect is_about(finished(lungs), 300, 157, 143) and shown(lungs) == finished(lungs)
  pull(edit lungs, [600.0])
  expect is_about(shown(lungs), 590, 159, 431) and finished(lungs) is none
}

test "a held breath comes in once the windpipe is let go, even if the hand has wavered" {
  var lungs = breathing(:held)
  lungs.person.set_pinched(3, true)
  pull(edit lungs, [each(600.0, 630.0), 600.0])
  expect shown(lungs)?.figures.came_in == 0

  lungs.person.set_pinched(3, false)
  run(edit lungs, 3s)
  expect is_about(shown(lungs), 597, 159, 438)
  let_go(edit lungs, 1s)
  expect is_about(finished(lungs), 597, 159, 438) and finished(lungs)?.pinches == 0
}

fn flow(lungs: Simulation) -> Int? { lungs.meter.flow_to_sacs(lungs.diaphragm, lungs.rhythm) }

test "the flow is unknown after each change of rhythm, until a whole breath has been taken" {
  var lungs = breathing(:calm)
  expect flow(lungs) is none
  run(edit lungs, 4s)
  expect shown(lungs) is some(last) and flow(lungs) == last.figures.in_sacs * 16

  lungs.rhythm = each(Rhythm { rate: 0, depth: 500 }, Rhythm { rate: 16, depth: 0 })
  expect flow(lungs) == 0
  run(edit lungs, 500ms)
  lungs.rhythm = Pattern.calm.rhythm
  expect flow(lungs) is none
  run(edit lungs, 100ms)
  lungs.rhythm.rate = 20
  run(edit lungs, 2s)
  expect shown(lungs)?.manner == :mixed and flow(lungs) is none
  run(edit lungs, 3s)
  expect shown(lungs) is some(next) and flow(lungs) == next.figures.in_sacs * 20
}

test "a hand's breath has no flow, until a rate of zero is chosen after it" {
  var lungs = breathing(each(Pattern.calm, Pattern.held))
  run(edit lungs, 3750ms)
  pull(edit lungs, [400.0])
  expect flow(lungs) is none
  let_go(edit lungs, each(0s, 1s))
  expect flow(lungs) is none
  lungs.rhythm = Rhythm { rate: 0, depth: 300 }
  expect flow(lungs) == 0
  run(edit lungs, 4s)
  expect flow(lungs) == 0
}

fn is_painted(lungs: Simulation) -> Bool { lungs.person.airway.fresh.in_cell[1..].sum() > 0 }

// Just after a clearing, the blood swells the sacs with carbon dioxide, so up to 20 mL less comes
// in than usual. This compares a breath with what the room has lost since it held `in_room`.
fn has_come_in_since(lungs: Simulation, in_room: Int) -> Bool {
  lost = (in_room - lungs.person.tally().room.volume()) / 1_000_000
  shown(lungs) is some(last) and (last.figures.came_in - lost).abs() <= 2
}

fn expect_new_breath_by_hand(edit lungs: Simulation) {
  in_room = lungs.person.tally().room.volume()
  pull(edit lungs, [lungs.diaphragm.pull + 300.0])
  expect has_come_in_since(lungs, in_room) and shown(lungs)?.manner == :by_hand
}

test "whenever the air is cleared, the last breath stays up until a whole new one is finished" {
  set_time_limit(10m)
  var lungs = breathing(:calm)
  run(edit lungs, each(2s, 3700ms, 3850ms, 4700ms, 5600ms))
  (before, flow_before) = (shown(lungs), flow(lungs))
  was_drawing = lungs.meter.inhale is not none
  for _ in 0..each(1, 2) { lungs.clear_air() }

  // Breaths begin every 225 steps, and turn 113 steps later.
  next = if was_drawing { 450 } else { 225 }
  var in_room = 0
  while lungs.steps < next + 110 {
    // Old air may still be leaving as the breath begins, so it counts from the room's fullest.
    if lungs.steps >= next { in_room = max(in_room, lungs.person.tally().room.volume()) }
    expect shown(lungs) == before and finished(lungs) == before and flow(lungs) == flow_before
    expect lungs.steps >= next or not is_painted(lungs)
    lungs.move_air()
    lungs.move_blood()
  }

  run(edit lungs, 100ms)
  expect shown(lungs) != before and has_come_in_since(lungs, in_room)
  expect shown(lungs)?.manner == :steady(Pattern.calm.rhythm)
}

test "the rest of a dropped breath isn't reported after a Hold, or under a new rhythm" {
  var lungs = breathing(:calm)
  run(edit lungs, 1s)
  lungs.rhythm = Pattern.held.rhythm
  run(edit lungs, each(0s, 500ms))
  lungs.clear_air()
  run(edit lungs, 1s)
  lungs.rhythm = Pattern.deep.rhythm
  run(edit lungs, 5s)
  expect shown(lungs) is none and not is_painted(lungs)
  run(edit lungs, 5s)
  expect is_about(shown(lungs), 990, 159, 831)
}

test "after a clearing, a hand's next pull is a new breath, though it never let go" {
  var lungs = breathing(each(Pattern.calm, Pattern.held))
  pull(edit lungs, [600.0])
  lungs.clear_air()
  run(edit lungs, each(0s, 5s))
  expect shown(lungs) is none and not is_painted(lungs)
  expect_new_breath_by_hand(edit lungs)
  expect finished(lungs) is none
}

test "a hand's dropped breath isn't finished by letting it go" {
  var lungs = breathing(:held)
  pull(edit lungs, [600.0])
  lungs.clear_air()
  let_go(edit lungs, each(0s, 4s))
  expect shown(lungs) is none and finished(lungs) is none
}

test "a pull that's under way at a clearing isn't reported, and the next one is" {
  var lungs = breathing(:held)
  lungs.diaphragm.hold(600.0)
  run(edit lungs, 100ms)
  lungs.clear_air()
  run(edit lungs, 500ms)
  expect shown(lungs) is none and not is_painted(lungs)
  expect_new_breath_by_hand(edit lungs)
}

test "letting go during a pause ends the pull that was dropped" {
  var lungs = breathing(:held)
  lungs.diaphragm.hold(600.0)
  run(edit lungs, 100ms)
  lungs.clear_air()
  lungs.let_diaphragm_go()
  expect_new_breath_by_hand(edit lungs)
}

test "a hand that takes over a rhythm's dropped breath begins its own" {
  var lungs = breathing(:calm)
  run(edit lungs, 1s)
  lungs.clear_air()
  run(edit lungs, each(0s, 200ms))
  expect_new_breath_by_hand(edit lungs)
}

test "a breath that a hand has let go outlasts a clearing, and can't be gone on with" {
  var lungs = breathing(:held)
  pull(edit lungs, [600.0])
  let_go(edit lungs, 0s)
  before = finished(lungs)
  lungs.clear_air()
  expect is_about(before, 594, 159, 435) and shown(lungs) == before and flow(lungs) is none
  expect_new_breath_by_hand(edit lungs)
  expect finished(lungs) == before
}

test "a hand's dropped breath leaves the flow as it was, known or not" {
  var lungs = breathing(:calm)
  run(edit lungs, 3500ms)
  lungs.rhythm.rate = each(16, 17)
  run(edit lungs, 50ms)
  lungs.rhythm.rate = 16
  before = flow(lungs)
  pull(edit lungs, [400.0])
  lungs.clear_air()
  let_go(edit lungs, 1s)
  expect flow(lungs) == before
}
