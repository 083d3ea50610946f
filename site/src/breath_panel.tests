import test_tabs { BrowserTab, css, open_tab, wait }
import ./helpers/acting { click, open_lungs, place, skip, start_drag }
import ./helpers/looking { is_in_sight, numbers }

with test_tabs

fn figures_on(tab: BrowserTab) -> List<Text> { tab.texts(css(".breath dd")) }

// "About" allows 10 mL, 60 sacs or 0.2 liters a minute, but the volumes have to add up as printed.
fn expect_about(tab: BrowserTab, expected: [F64]) {
  found = numbers(tab, css(".breath dd"))
  expect found.size == expected.size and found[0] == found[1] + found[2]
  for at, number in found {
    expect (number - expected[at]).abs() <= [10.0, 10.0, 10.0, 60.0, 0.2][at]
  }
}

test "before the first breath, the figures are dashes" {
  expect figures_on(open_tab("/")) == ["– mL", "– mL", "– mL", "– of 2,620", "– liters a minute"]
}

test "the figures and the bar say where a calm breath went, and then a quick, shallow one" {
  set_time_limit(20m)
  tab = open_lungs()
  skip(tab, 15s)
  expect_about(tab, [497.0, 159.0, 338.0, 2620.0, 5.4])
  expect figures_on(tab)[3] == "2,620 of 2,620"

  whole = tab.bounding_box(css(".breath-bar")).width
  expect (tab.bounding_box(css(".breath-bar .in-tubes")).width / whole - 0.32).abs() < 0.01
  expect (tab.bounding_box(css(".breath-bar .in-sacs")).width / whole - 0.68).abs() < 0.01

  tab.click("Quick, shallow")
  expect figures_on(tab)[4] == "– liters a minute"
  skip(tab, 15s)
  expect_about(tab, [199.0, 144.0, 55.0, 1900.0, 2.2])
}

test "a pinched lung gets none of a breath, and a pinched windpipe lets none in" {
  set_time_limit(20m)
  tab = open_lungs()
  wait(50ms)
  click(tab, place(-2.0, 39.5))
  skip(tab, 15s)
  expect_about(tab, [243.0, 91.0, 152.0, 1273.0, 2.4])
  expect figures_on(tab)[3] == "1,273 of 2,620"

  click(tab, place(0.0, 20.0))
  skip(tab, 10s)
  expect figures_on(tab) == ["0 mL", "0 mL", "0 mL", "0 of 2,620", "0.0 liters a minute"]
}

test "the figures follow a held breath as its pinch is let go" {
  set_time_limit(20m)
  tab = open_lungs()
  tab.click("Hold")
  wait(50ms)
  click(tab, place(0.0, 20.0))
  start_drag(tab, place(0.0, 88.0), place(0.0, 92.4))
  skip(tab, 1s)
  expect figures_on(tab) == ["0 mL", "0 mL", "0 mL", "0 of 2,620", "– liters a minute"]

  tab.press_in("Let all go", "enter")
  skip(tab, 3s)
  expect_about(tab, [597.0, 159.0, 438.0, 2620.0])
}

test "Hold gives no liters a minute at once, and leaves the other figures up" {
  set_time_limit(20m)
  tab = open_lungs()
  skip(tab, 15s)
  expected = figures_on(tab)[..4] + ["0.0 liters a minute"]
  tab.click("Hold")
  expect figures_on(tab) == expected
  skip(tab, 1m)
  expect figures_on(tab) == expected
}

test "a small laptop shows the picture, the rhythm's controls and the figures together" {
  set_time_limit(20m)
  tab = open_lungs()
  tab.click("Pinch a branch")
  skip(tab, 2s)
  for part in [css("canvas"), css("section:has(.slider)"), css(".breath")] {
    expect is_in_sight(tab, part, 1160, 600)
  }
}

test "a phone shows the picture and the figures together" {
  set_time_limit(20m)
  tab = open_lungs()
  tab.resize(390, 844)
  tab.click("Pinch a branch")
  tab.scroll_by(css(".panel"), 0.0, -2000.0)
  skip(tab, 2s)
  expect is_in_sight(tab, css("canvas"), 390, 844) and is_in_sight(tab, css(".breath"), 390, 844)
  expect tab.bounding_box(css("h1")).y > tab.bounding_box(css("canvas")).height
  expect not tab.overflows_horizontally(css(".panel"))
}
