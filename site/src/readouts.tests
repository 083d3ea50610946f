import test_tabs { BrowserTab, css, wait }
import ./helpers/acting { click, drag, open_lungs, place, point_to, skip, start_drag, watch }
import ./helpers/looking { column, count_near, is_in_sight, numbers }

with test_tabs

fn stale_sacs(tab: BrowserTab) -> F64 { numbers(tab, css(".figures dd"))[0] }

fn blood_percent(tab: BrowserTab) -> F64 { numbers(tab, css(".figures dd"))[1] }

fn breath_on(tab: BrowserTab) -> List<Text> { tab.texts(css(".breath dd")) }

const dashes: List<Text> = ["– mL", "– mL", "– mL", "– of 2,620", "– liters a minute"]

// "About" allows 10 mL or 100 sacs.
fn expect_breath(tab: BrowserTab, expected: [F64]) {
  found = numbers(tab, css(".breath dd"))
  for at, number in expected {
    expect (found[at] - number).abs() <= [10.0, 10.0, 10.0, 100.0][at]
  }
}

test "clearing a minute of shallow breaths freshens every sac, and the far tips go stale again" {
  set_time_limit(20m)
  tab = open_lungs()
  tab.click("Quick, shallow")
  skip(tab, 1m)
  tab.click("Pause")
  watch(tab, 200ms)
  expect stale_sacs(tab) > 900.0 and (blood_percent(tab) - 90.0).abs() <= 2.0
  expect count_near(tab, -41.0, 82.0, :amber) >= 4 and count_near(tab, 78.0, 84.0, :amber) >= 15

  // These are the lines for the blood, the body, what's burned and the total.
  (blood, breath, lines) = (blood_percent(tab), breath_on(tab), tab.texts(css(".ledger td"))[6..])
  tab.click("Clear the air")
  expect stale_sacs(tab) == 0.0
  expect tab.texts(css(".labels .oxygen")) == ["20.9% oxygen", "20.9% oxygen"]
  expect tab.texts(css(".labels .carbon-dioxide")) == ["0.0% carbon dioxide", "0.0% carbon dioxide"]
  watch(tab, 200ms)
  for (x, y) in [(-41.0, 82.0), (41.0, 82.0), (78.0, 84.0)] {
    expect count_near(tab, x, y, :amber) == 0 and count_near(tab, x, y, :cyan) >= 4
  }

  expect blood_percent(tab) == blood and breath_on(tab) == breath
  expect lines.size == 12 and tab.texts(css(".ledger td"))[6..] == lines
  expect_breath(tab, [199.0, 144.0, 55.0])

  tab.click("Play")
  skip(tab, 15s)
  expect stale_sacs(tab) == 0.0 and (blood_percent(tab) - 97.0).abs() <= 2.0
  skip(tab, 15s)
  oxygen = numbers(tab, css(".labels .oxygen"))
  expect (stale_sacs(tab) - 210.0).abs() <= 100.0
  expect (oxygen[0] - 14.7).abs() <= 0.5 and (oxygen[1] - 9.6).abs() <= 0.5
  skip(tab, 30s)
  expect (stale_sacs(tab) - 880.0).abs() <= 100.0
}

test "cleared lungs last longer through a held breath" {
  set_time_limit(20m)
  tab = open_lungs()
  tab.click("Hold")
  tab.click("Pause")
  tab.click("Clear the air")
  expect (column(tab, css("td:nth-child(2)"))[1] - 208_000_000).abs() <= 10_000_000
  expect column(tab, css("td:nth-child(3)"))[1] < 1_000_000
  expect breath_on(tab) == dashes[..4] + ["0.0 liters a minute"]
  tab.click("Play")
  skip(tab, 20s)
  expect stale_sacs(tab) == 0.0
  skip(tab, 15s)
  expect stale_sacs(tab) == 2620.0

  tab.reload()
  tab.click("Hold")
  skip(tab, 15s)
  expect stale_sacs(tab) == 2620.0
}

test "a body that's short of oxygen soon uses up a clearing" {
  set_time_limit(20m)
  tab = open_lungs()
  tab.click("Hold")
  skip(tab, 1m)
  expect stale_sacs(tab) == 2620.0 and (blood_percent(tab) - 29.0).abs() <= 2.0
  tab.click("Clear the air")
  skip(tab, 2s)
  expect stale_sacs(tab) == 0.0 and (blood_percent(tab) - 93.0).abs() <= 2.0
  skip(tab, 8s)
  expect stale_sacs(tab) == 2620.0
}

fn is_painted(tab: BrowserTab) -> Bool {
  [(0.0, 20.0), (-22.0, 28.0), (78.0, 28.0)].any(((x, y)) => count_near(tab, x, y, :magenta) > 0)
}

test "a clearing halfway through a breath in wipes its paint, and no part of it is reported" {
  set_time_limit(20m)
  tab = open_lungs()
  tab.click("Show this breath")
  skip(tab, 16s)
  tab.click("Pause")
  watch(tab, 50ms)
  expect is_painted(tab)
  tab.press_in("Clear the air", "space")
  watch(tab, 50ms)
  expect not is_painted(tab) and tab.is_checked("Show this breath")
  expect_breath(tab, [497.0, 159.0, 338.0])

  tab.click("Play")
  for _ in 0..40 {
    skip(tab, 250ms)
    expect numbers(tab, css(".breath dd"))[0] >= 480.0
    tab.click("Keep this breath")
    expect tab.texts(css(".kept b"))[0] == "16 a minute"
    tab.click("Remove breath 1")
  }
}

test "a hand that holds on through a clearing draws a new breath with its next pull" {
  set_time_limit(20m)
  tab = open_lungs()
  wait(50ms)
  start_drag(tab, place(0.0, 88.0), place(0.0, 92.4))
  skip(tab, 1s)
  expect_breath(tab, [594.0])
  tab.press_in("Clear the air", "enter")
  expect breath_on(tab) == dashes
  skip(tab, 5s)
  expect breath_on(tab) == dashes
  point_to(tab, place(0.0, 94.6))
  skip(tab, 1s)
  expect_breath(tab, [297.0, 157.0, 140.0, 2425.0])
}

// The rows, the choices, and the words over the picture, but for the close-ups' gases.
fn set_by_pupil(tab: BrowserTab) -> List<List<Text>> {
  [".kept p", "[aria-pressed=true]", ".slider span", ".labels b"].map(part => tab.texts(css(part)))
}

test "a small laptop shows the button and the count above six rows, and a clearing keeps them" {
  set_time_limit(20m)
  tab = open_lungs()
  tab.click("Slow, deep")
  tab.click("Walking")
  wait(50ms)
  drag(tab, place(46.0, 84.0), place(21.0, 23.0))
  tab.click("Zoom in")
  skip(tab, 5s)
  for _ in 0..6 { tab.click("Keep this breath") }
  tab.click("Pause")
  tab.scroll_by(css(".panel"), 0.0, -2000.0)
  wait(200ms)
  for part in ["h1", "canvas", "section:has(.slider)", ".figures", ".breath"] {
    expect is_in_sight(tab, css(part), 1160, 600)
  }

  expect is_in_sight(tab, "Clear the air", 1160, 600) and tab.count(css(".kept .breath-bar")) == 6
  expect not tab.overflows_horizontally(css(".panel"))

  // The zoom moves this label, and so would the chest.
  (before, label) = (set_by_pupil(tab), tab.bounding_box(css(".labels p:nth-child(2)")))
  expect before[1] == ["Slow, deep", "Walking"] and before[3][2] == "27 cells from the room"
  tab.click("Clear the air")
  wait(200ms)
  expect set_by_pupil(tab) == before and tab.is_visible("Play") and tab.is_enabled("Zoom out")
  expect tab.bounding_box(css(".labels p:nth-child(2)")) == label
}

test "a clearing leaves a pinched lung stale, until the pinch is let go" {
  set_time_limit(20m)
  tab = open_lungs()
  wait(50ms)
  click(tab, place(-2.0, 39.5))
  tab.click("Running")
  tab.click("Hold")
  skip(tab, 10s)
  tab.click("Pause")
  expect stale_sacs(tab) == 2620.0
  tab.click("Clear the air")
  watch(tab, 50ms)
  expect stale_sacs(tab) == 1347.0
  expect count_near(tab, -35.0, 66.0, :amber) >= 4 and count_near(tab, 35.0, 66.0, :amber) == 0
  expect count_near(tab, 35.0, 66.0, :cyan) >= 4

  tab.click("Let all go")
  tab.click("Clear the air")
  expect stale_sacs(tab) == 0.0
}
