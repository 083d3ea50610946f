// The first lesson in README.md.
import test_tabs
import ./helpers/acting { open_paused, skip }
import ./helpers/reading { expect_about, expect_volumes, readout, stale_sacs }

with test_tabs

test "quick, shallow breaths leave the far sacs stale, and calm ones bring them back" {
  set_time_limit(20m)
  tab = open_paused()
  tab.click("Quick, shallow")
  tab.click("Play")
  skip(tab, 20s)
  expect_volumes(tab, came_in: 199.0, in_tubes: 144.0, in_sacs: 55.0)
  expect readout(tab, "Fresh air to the sacs") == "2.2 liters a minute"
  expect_about(tab, "Sacs reached", 1900.0, within: 60.0)
  expect_about(tab, "Stale sacs", 530.0, within: 60.0)

  tab.click("Calm")
  skip(tab, 20s)
  expect_about(tab, "Came in with this breath", 496.0, within: 10.0)
  expect readout(tab, "Sacs reached") == "2,620 of 2,620"
  expect readout(tab, "Fresh air to the sacs") == "5.4 liters a minute" and stale_sacs(tab) == 0.0
}
