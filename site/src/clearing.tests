// What "Clear the air" does on the page.
import test_tabs { BrowserTab, css, wait }
import ./helpers/acting {
  click, drag, open_lungs, open_paused, place, point_to, skip, start_drag, watch,
}
import ./helpers/looking { count_near, is_in_sight }
import ./helpers/reading {
  Column, amount, breath_figures, closeup_distances, expect_about, expect_volumes, kept_rows,
  ledger_column, no_breath, numbers, readout, stale_sacs, story,
}

with test_tabs

// The ledger's counts, but for the room's and the airway's.
fn counts_beyond_air(tab: BrowserTab) -> List<Column> {
  ["Oxygen", "Carbon dioxide"].map(gas => Column { ..ledger_column(tab, gas), room: 0, airway: 0 })
}

test "clearing a minute of shallow breaths leaves no sac stale, and the far tips go stale again" {
  set_time_limit(20m)
  tab = open_lungs()
  tab.click("Quick, shallow")
  skip(tab, 1m)
  tab.click("Pause")
  watch(tab, 200ms)
  expect stale_sacs(tab) > 900.0
  expect_about(tab, "Oxygen in the blood", 90.0, within: 2.0)
  expect count_near(tab, -41.0, 82.0, :amber) >= 4 and count_near(tab, 78.0, 84.0, :amber) >= 15

  (blood, breath) = (readout(tab, "Oxygen in the blood"), breath_figures(tab))
  counts = counts_beyond_air(tab)
  tab.click("Clear the air")
  expect stale_sacs(tab) == 0.0
  expect tab.texts(css(".labels .oxygen")) == ["20.9% oxygen", "20.9% oxygen"]
  expect tab.texts(css(".labels .carbon-dioxide")) == ["0.0% carbon dioxide", "0.0% carbon dioxide"]
  watch(tab, 200ms)
  for (x, y) in [(-41.0, 82.0), (41.0, 82.0), (78.0, 84.0)] {
    expect count_near(tab, x, y, :amber) == 0 and count_near(tab, x, y, :cyan) >= 4
  }

  expect readout(tab, "Oxygen in the blood") == blood and breath_figures(tab) == breath
  expect counts_beyond_air(tab) == counts
  expect_volumes(tab, came_in: 199.0, in_tubes: 144.0, in_sacs: 55.0)

  tab.click("Play")
  skip(tab, 15s)
  expect stale_sacs(tab) == 0.0
  expect_about(tab, "Oxygen in the blood", 97.0, within: 2.0)
  skip(tab, 15s)
  oxygen = numbers(tab, css(".labels .oxygen"))
  expect_about(tab, "Stale sacs", 210.0, within: 100.0)
  expect (oxygen[0] - 14.7).abs() <= 0.5 and (oxygen[1] - 9.6).abs() <= 0.5
  skip(tab, 30s)
  expect_about(tab, "Stale sacs", 880.0, within: 100.0)
}

test "cleared lungs last longer through a held breath" {
  set_time_limit(20m)
  tab = open_lungs()
  tab.click("Hold")
  tab.click("Pause")
  tab.click("Clear the air")
  expect (ledger_column(tab, "Oxygen").airway - 208_000_000).abs() <= 10_000_000
  expect ledger_column(tab, "Carbon dioxide").airway < 1_000_000
  expect breath_figures(tab) == no_breath(liters: "0.0")
  tab.click("Play")
  skip(tab, 20s)
  expect stale_sacs(tab) == 0.0
  skip(tab, 15s)
  expect stale_sacs(tab) == 2620.0

  tab.reload()
  tab.click("Hold")
  skip(tab, 15s)
  expect stale_sacs(tab) == 2620.0
}

test "a body that's short of oxygen soon uses up a clearing" {
  set_time_limit(20m)
  tab = open_lungs()
  tab.click("Hold")
  skip(tab, 1m)
  expect stale_sacs(tab) == 2620.0
  expect_about(tab, "Oxygen in the blood", 29.0, within: 2.0)
  tab.click("Clear the air")
  skip(tab, 2s)
  expect stale_sacs(tab) == 0.0
  expect_about(tab, "Oxygen in the blood", 93.0, within: 2.0)
  skip(tab, 8s)
  expect stale_sacs(tab) == 2620.0
}

fn is_painted(tab: BrowserTab) -> Bool {
  [(0.0, 20.0), (-22.0, 28.0), (78.0, 28.0)].any(((x, y)) => count_near(tab, x, y, :magenta) > 0)
}

test "a clearing halfway through a breath in wipes its paint, and no part of it is reported" {
  set_time_limit(20m)
  tab = open_lungs()
  tab.click("Show this breath")
  skip(tab, 16s)
  tab.click("Pause")
  watch(tab, 50ms)
  expect is_painted(tab)
  tab.press_in("Clear the air", "space")
  watch(tab, 50ms)
  expect not is_painted(tab) and tab.is_checked("Show this breath")
  expect_volumes(tab, came_in: 497.0, in_tubes: 159.0, in_sacs: 338.0)

  tab.click("Play")
  for _ in 0..40 {
    skip(tab, 250ms)
    expect amount(tab, "Came in with this breath") >= 480.0
    tab.click("Keep this breath")
    expect kept_rows(tab).map(row => row.manner) == [["16 a minute", "500 mL"]]
    tab.click("Remove breath 1")
  }
}

test "a hand that holds on through a clearing draws a new breath with its next pull" {
  set_time_limit(20m)
  tab = open_lungs()
  wait(50ms)
  start_drag(tab, place(0.0, 88.0), place(0.0, 92.4))
  skip(tab, 1s)
  expect_about(tab, "Came in with this breath", 594.0, within: 10.0)
  tab.press_in("Clear the air", "enter")
  expect breath_figures(tab) == no_breath()
  skip(tab, 5s)
  expect breath_figures(tab) == no_breath()
  point_to(tab, place(0.0, 94.6))
  skip(tab, 1s)
  expect_volumes(tab, came_in: 297.0, in_tubes: 157.0, in_sacs: 140.0)
  expect_about(tab, "Sacs reached", 2425.0, within: 100.0)
}

// The rows, the choices, and the words over the picture, but for the close-ups' gases.
fn set_by_pupil(tab: BrowserTab) -> List<List<Text>> {
  [".kept p", "[aria-pressed=true]", ".slider span", ".labels b"].map(part => tab.texts(css(part)))
}

test "a small laptop shows the button and the count above six rows, and a clearing keeps them" {
  set_time_limit(20m)
  tab = open_lungs()
  tab.click("Slow, deep")
  tab.click("Walking")
  wait(50ms)
  drag(tab, place(46.0, 84.0), place(21.0, 23.0))
  tab.click("Zoom in")
  skip(tab, 5s)
  for _ in 0..6 { tab.click("Keep this breath") }
  tab.click("Pause")
  tab.scroll_by(css(".panel"), 0.0, -2000.0)
  wait(200ms)
  for part in ["h1", "canvas", "section:has(.slider)", ".vitals", ".breath"] {
    expect is_in_sight(tab, css(part), 1160, 600)
  }

  expect is_in_sight(tab, "Clear the air", 1160, 600) and tab.count(css(".kept .breath-bar")) == 6
  expect not tab.overflows_horizontally(css(".panel"))

  // The zoom moves this label, and so would the chest.
  (before, label) = (set_by_pupil(tab), tab.bounding_box(css(".labels p:nth-child(2)")))
  expect tab.texts(css("[aria-pressed=true]")) == ["Slow, deep", "Walking"]
  expect closeup_distances(tab) == [27.0, 27.0]
  tab.click("Clear the air")
  wait(200ms)
  expect set_by_pupil(tab) == before and tab.is_visible("Play") and tab.is_enabled("Zoom out")
  expect tab.bounding_box(css(".labels p:nth-child(2)")) == label
}

test "a clearing leaves a pinched lung stale, until the pinch is let go" {
  set_time_limit(20m)
  tab = open_lungs()
  wait(50ms)
  click(tab, place(-2.0, 39.5))
  tab.click("Running")
  tab.click("Hold")
  skip(tab, 10s)
  tab.click("Pause")
  expect stale_sacs(tab) == 2620.0
  tab.click("Clear the air")
  watch(tab, 50ms)
  expect stale_sacs(tab) == 1347.0
  expect count_near(tab, -35.0, 66.0, :amber) >= 4 and count_near(tab, 35.0, 66.0, :amber) == 0
  expect count_near(tab, 35.0, 66.0, :cyan) >= 4

  tab.click("Let all go")
  tab.click("Clear the air")
  expect stale_sacs(tab) == 0.0
}

test "a runner's warning outlasts a clearing for as long as the pause does" {
  set_time_limit(20m)
  tab = open_paused()
  for button in ["Running", "Quick, shallow", "Play"] { tab.click(button) }
  skip(tab, 12s)
  tab.click("Pause")
  tab.click("Clear the air")
  expect stale_sacs(tab) == 0.0
  skip(tab, 10s)
  expect stale_sacs(tab) == 0.0 and story(tab).contains("would be gasping")
}
