import ./samples { far_branch, far_sac, fork, near_sac }

// Only the room has any oxygen, so oxygen marks where the room's air has been.
fn stale_fork() -> Airway {
  var airway = Airway(fork())
  for cell in 1..airway.air.size {
    airway.air[cell] = Mix { nitrogen: airway.air[cell].volume() }
  }

  airway
}

fn reached(airway: Airway) -> List<Int> {
  var cells = List<Int>()
  for cell in 1..airway.air.size {
    if airway.air[cell].oxygen > 0 { cells.push(cell) }
  }

  cells
}

test "each sip draws the room's air one cell farther in" {
  var airway = stale_fork()
  airway.breathe(sip)
  expect reached(airway) == [1]
  airway.breathe(2 * sip)
  expect reached(airway) == [1, 2]
  airway.breathe(3 * sip)
  expect reached(airway) == [1, 2, 3, 4]
}

test "a shallow breath reaches the near sac, and only a deeper one reaches the far sac" {
  var airway = stale_fork()
  airway.breathe(6 * sip)
  expect reached(airway).has(near_sac) and not reached(airway).has(far_sac)
  airway.breathe(7 * sip)
  expect reached(airway).has(far_sac)
}

test "the sacs swell by what the room loses, and give it back" {
  var airway = Airway(fork())
  airway.breathe(50_000)
  expect airway.sacs().all(sac => (sac.volume() - sac_volume - 50_000).abs() <= 50)
  expect (room_volume - airway.air[room].volume() - 100_000).abs() <= 100
  airway.breathe(0)
  expect (room_volume - airway.air[room].volume()).abs() <= 100
}

test "a pinched branch's sac stays as it was, and catches up once it's let go" {
  var airway = stale_fork()
  airway.set_pinched(far_branch, true)
  airway.breathe(20 * sip)
  expect reached(airway) == [1, 2, 3, near_sac]
  expect airway.air[far_sac].volume() == sac_volume

  airway.set_pinched(far_branch, false)
  for _ in 0..21 { airway.breathe(20 * sip) }
  expect (airway.air[far_sac].volume() - sac_volume - 20 * sip).abs() <= 1
}

test "letting go of one pinch leaves another beyond it shut" {
  var airway = stale_fork()
  airway.set_pinched(1, true)
  airway.set_pinched(far_branch, true)
  airway.set_pinched(1, false)
  expect airway.is_cut_off[far_sac] and not airway.is_cut_off[near_sac]
}

test "fresh air goes wherever the room's oxygen does, on the way in and on the way out" {
  var airway = stale_fork()
  airway.begin_breath()
  for stretch in [700, 2500, 6000, 9100, 30_000, 24_000, 26_000, 0] {
    airway.breathe(stretch)
    for cell in 1..airway.air.size {
      expect (airway.fresh.in_cell[cell] * 209 / 1000 - airway.air[cell].oxygen).abs() <= 10
    }
  }
}

test "air that an earlier breath left is old, however rich in oxygen" {
  var airway = stale_fork()
  airway.begin_breath()
  airway.breathe(20 * sip)
  airway.begin_breath()
  airway.breathe(21 * sip)
  expect reached(airway).size == 9
  expect airway.fresh.in_cell[1..] == [2 * sip, 0, 0, 0, 0, 0, 0, 0, 0]
}

test "the blood takes a sac's fresh air along with its old, and gives back only old" {
  var airway = Airway(fork()), blood = List.filled(2, Mix { carbon_dioxide: 20_000 })
  airway.set_pinched(far_branch, true)
  airway.begin_breath()

  // After the five sips that were in its tubes, the near sac is half fresh.
  airway.breathe(sac_volume + 10 * sip)
  before = airway.fresh.in_cell[near_sac]
  airway.exchange(edit blood)
  expect blood[0].oxygen > 3000 and (airway.fresh.taken - blood[0].oxygen / 2).abs() <= 1
  expect airway.fresh.in_cell[near_sac] == before - airway.fresh.taken
}

test "a clearing gives each cell the room's air as it is now, and as much as the cell had" {
  var airway = stale_fork()
  (oxygen, carbon_dioxide) = each((209, 0), (120, 90), (0, 1000))
  airway.air[room] = Mix {
    oxygen: room_volume / 1000 * oxygen,
    carbon_dioxide: room_volume / 1000 * carbon_dioxide,
    nitrogen: room_volume / 1000 * (1000 - oxygen - carbon_dioxide),
  }

  airway.breathe(each(0, 777, max_stretch))
  volumes = airway.air.map(air => air.volume())
  airway.clear_air()
  expect airway.air.map(air => air.volume()) == volumes
  for air in airway.air[1..] {
    expect (air.oxygen - air.volume() * oxygen / 1000).abs() <= 1
    expect (air.carbon_dioxide - air.volume() * carbon_dioxide / 1000).abs() <= 1
  }
}

test "a clearing stops at a pinch, and reaches the rest once it's let go" {
  var airway = stale_fork()
  airway.set_pinched(far_branch, true)
  airway.clear_air()
  expect reached(airway) == [1, 2, 3, near_sac] and airway.stale_sacs() == 1

  airway.set_pinched(far_branch, false)
  airway.clear_air()
  expect reached(airway).size == 9 and airway.stale_sacs() == 0
}

test "after a clearing no air is fresh, even behind a pinch, until a breath begins" {
  var airway = stale_fork()
  airway.begin_breath()
  airway.breathe(20 * sip)
  airway.set_pinched(far_branch, true)
  airway.clear_air()
  airway.breathe(30 * sip)
  expect airway.fresh.in_cell.sum() == 0

  // Each gas is rounded as it moves, so a sip can be a few nanoliters out.
  airway.begin_breath()
  airway.breathe(31 * sip)
  expect (airway.fresh.in_cell[1] - sip).abs() <= 3 and airway.fresh.in_cell[2..].sum() == 0
}
