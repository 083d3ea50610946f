// The first lesson in README.md.
import test_tabs
import ./breath { in_liters }
import ./diaphragm { Pattern }
import ./figures { Figures }
import ./helpers/acting { open_paused, skip }
import ./helpers/reading { expect_about, expect_volumes, readout, stale_sacs }
import ./helpers/stepping { run }
import ./world { World }

test "quick, shallow breaths leave the far sacs stale, and calm ones bring them back"
    with test_tabs {
  set_time_limit(20m)
  tab = open_paused()
  tab.click("Quick, shallow")
  expect tab.is_visible("Rhythm set to 8.0 liters a minute")
  tab.click("Play")
  skip(tab, 20s)
  expect_volumes(tab, came_in: 199.0, in_tubes: 144.0, in_sacs: 55.0)
  expect readout(tab, "Fresh air to the sacs") == "2.2 liters a minute"
  expect_about(tab, "Sacs reached", 1900.0, within: 60.0)
  expect_about(tab, "Stale sacs", 530.0, within: 60.0)

  tab.click("Calm")
  skip(tab, 20s)
  expect_about(tab, "Came in with this breath", 496.0, within: 10.0)
  expect readout(tab, "Sacs reached") == "2,620 of 2,620"
  expect readout(tab, "Fresh air to the sacs") == "5.4 liters a minute" and stale_sacs(tab) == 0.0
}

// A breath's figures and its liters a minute, 20 seconds after a button is pressed.
fn after_pressing(pattern: Pattern, edit world: World) -> (Figures, Text) {
  world.set_rhythm(pattern.rhythm)
  run(edit world, 20 * 60)
  (meter, diaphragm) = (world.simulation.meter, world.simulation.diaphragm)
  last = meter.shown(diaphragm) else panic("no breath was measured")
  (last.figures, in_liters(meter.flow_to_sacs(diaphragm, pattern.rhythm)))
}

// A calm breath takes 225 steps, so the first four start at each quarter of one.
test "the lesson's figures hold however soon the teacher starts" {
  set_time_limit(10m)
  var world = World()
  run(edit world, each(0, 56, 112, 168, 1800))

  (shallow, shallow_liters) = after_pressing(:shallow, edit world)
  expect 199 <= shallow.came_in <= 200 and shallow.in_tubes == 144
  expect shallow.sacs_reached == 1904 and shallow_liters == "2.2"
  expect 100 <= world.simulation.person.airway.stale_sacs() < 1000

  (calm, calm_liters) = after_pressing(:calm, edit world)
  expect (calm.came_in - 495).abs() <= 3 and calm.sacs_reached == 2620 and calm_liters == "5.4"
  expect world.simulation.person.airway.stale_sacs() == 0
}
