import test_tabs { css, open_tab, wait }
import ./helpers/acting { click, open_lungs, place, skip, start_drag }
import ./helpers/looking { is_in_sight }
import ./helpers/reading { breath_figures, expect_about, expect_volumes, no_breath, readout }

with test_tabs

test "before the first breath, the figures are dashes" {
  tab = open_tab("/")
  expect breath_figures(tab) == no_breath()
  expect tab.texts(css(".breath dt")) == [
    "Came in with this breath",
    "Stayed in the tubes",
    "Reached the sacs",
    "Sacs reached",
    "Fresh air to the sacs",
  ]
}

test "the figures and the bar say where a calm breath went, and then a quick, shallow one" {
  set_time_limit(20m)
  tab = open_lungs()
  skip(tab, 15s)
  expect_volumes(tab, came_in: 497.0, in_tubes: 159.0, in_sacs: 338.0)
  expect readout(tab, "Sacs reached") == "2,620 of 2,620"
  expect_about(tab, "Fresh air to the sacs", 5.4, within: 0.2)

  whole = tab.bounding_box(css(".breath-bar")).width
  expect (tab.bounding_box(css(".breath-bar .in-tubes")).width / whole - 0.32).abs() < 0.01
  expect (tab.bounding_box(css(".breath-bar .in-sacs")).width / whole - 0.68).abs() < 0.01

  tab.click("Quick, shallow")
  expect readout(tab, "Fresh air to the sacs") == "– liters a minute"
  skip(tab, 15s)
  expect_volumes(tab, came_in: 199.0, in_tubes: 144.0, in_sacs: 55.0)
  expect_about(tab, "Sacs reached", 1900.0, within: 60.0)
  expect_about(tab, "Fresh air to the sacs", 2.2, within: 0.2)
}

test "a pinched lung gets none of a breath, and a pinched windpipe lets none in" {
  set_time_limit(20m)
  tab = open_lungs()
  wait(50ms)
  click(tab, place(-2.0, 39.5))
  skip(tab, 15s)
  expect_volumes(tab, came_in: 243.0, in_tubes: 91.0, in_sacs: 152.0)
  expect readout(tab, "Sacs reached") == "1,273 of 2,620"
  expect_about(tab, "Fresh air to the sacs", 2.4, within: 0.2)

  click(tab, place(0.0, 20.0))
  skip(tab, 10s)
  expect breath_figures(tab) == ["0 mL", "0 mL", "0 mL", "0 of 2,620", "0.0 liters a minute"]
}

test "the figures follow a held breath as its pinch is let go" {
  set_time_limit(20m)
  tab = open_lungs()
  tab.click("Hold")
  wait(50ms)
  click(tab, place(0.0, 20.0))
  start_drag(tab, place(0.0, 88.0), place(0.0, 92.4))
  skip(tab, 1s)
  expect breath_figures(tab) == ["0 mL", "0 mL", "0 mL", "0 of 2,620", "– liters a minute"]

  tab.press_in("Let all go", "enter")
  skip(tab, 3s)
  expect_volumes(tab, came_in: 597.0, in_tubes: 159.0, in_sacs: 438.0)
  expect_about(tab, "Sacs reached", 2620.0, within: 60.0)
  expect readout(tab, "Fresh air to the sacs") == "– liters a minute"
}

test "Hold gives no liters a minute at once, and leaves the other figures up" {
  set_time_limit(20m)
  tab = open_lungs()
  skip(tab, 15s)
  (flow, before) = (readout(tab, "Fresh air to the sacs"), breath_figures(tab))
  expected = before.map(figure => figure.replace(flow, "0.0 liters a minute"))
  tab.click("Hold")
  expect breath_figures(tab) == expected
  skip(tab, 1m)
  expect breath_figures(tab) == expected
}

test "a small laptop shows the picture, the rhythm's controls and the figures together" {
  set_time_limit(20m)
  tab = open_lungs()
  tab.click("Pinch a branch")
  skip(tab, 2s)
  for part in [css("canvas"), css("section:has(.slider)"), css(".breath")] {
    expect is_in_sight(tab, part, 1160, 600)
  }
}

test "a phone shows the picture and the figures together" {
  set_time_limit(20m)
  tab = open_lungs()
  tab.resize(390, 844)
  tab.click("Pinch a branch")
  tab.scroll_by(css(".panel"), 0.0, -2000.0)
  skip(tab, 2s)
  expect is_in_sight(tab, css("canvas"), 390, 844) and is_in_sight(tab, css(".breath"), 390, 844)
  expect tab.bounding_box(css("h1")).y > tab.bounding_box(css("canvas")).height
  expect not tab.overflows_horizontally(css(".panel"))
}
