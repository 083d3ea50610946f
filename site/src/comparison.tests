import test_tabs { css, open_tab, wait }
import ./helpers/acting { open_lungs, place, point_to, skip }
import ./helpers/reading { KeptRow, in_kept_row, kept_rows, leading_number }

with test_tabs

test "there's nothing to keep before the first breath" {
  tab = open_tab("/")
  expect tab.is_disabled("Keep this breath") and kept_rows(tab).is_empty()
}

test "three rhythms can be kept side by side, and their rows stay as they were" {
  set_time_limit(20m)
  tab = open_lungs()
  for pattern in ["Calm", "Quick, shallow", "Slow, deep"] {
    tab.click(pattern)
    skip(tab, 20s)
    tab.click("Keep this breath")
  }

  [calm, shallow, deep] = kept_rows(tab) else panic("there should be three rows")
  expect calm.manner == ["16 a minute", "500 mL"]
  expect calm.activity == "Sitting" and calm.pinches == "0 pinches"
  expect shallow.volumes == "200 mL: 144 in tubes, 56 in sacs"
  expect shallow.sacs_reached == "1,904 sacs reached"
  expect shallow.flow == "2.2 liters a minute to the sacs"
  expect shallow.stale_and_blood == "351 stale, blood oxygen 95%"
  expect deep == KeptRow {
    manner: ["8 a minute", "1,000 mL"],
    activity: "Sitting",
    pinches: "0 pinches",
    volumes: "990 mL: 159 in tubes, 831 in sacs",
    sacs_reached: "2,620 sacs reached",
    flow: "6.6 liters a minute to the sacs",
    stale_and_blood: "0 stale, blood oxygen 97%",
  }

  // On their one scale, the same 159 mL in the tubes are the same width.
  widths = [0, 2].map(row => tab.bounding_box(in_kept_row(row, "div.in-tubes")).width)
  expect widths[0] > 20.0 and (widths[0] - widths[1]).abs() < 0.5

  for button in ["Pause", "Calm", "Running", "Pinch a branch", "Keep this breath", "Play"] {
    tab.click(button)
  }

  skip(tab, 5s)
  expect kept_rows(tab) == [calm, shallow, deep, deep]

  tab.press_in("Keep this breath", "enter")
  tab.press("space")
  six = kept_rows(tab)
  expect six.size == 6 and tab.is_disabled("Keep this breath")
  expect six[5].activity == "Running" and six[5].pinches == "1 pinch"
  expect not tab.overflows_horizontally(css(".kept > div"))

  tab.press_in("Remove breath 2", "enter")
  expect kept_rows(tab) == six[..1] + six[2..]
  tab.click("Keep this breath")
  expect kept_rows(tab) == six[..1] + six[2..] + six[5..]

  tab.reload()
  expect kept_rows(tab).is_empty()
}

test "a hand's breath is kept as one, with no liters a minute, even during a pause" {
  set_time_limit(20m)
  tab = open_lungs()
  (button, volumes) = each(
    ("Calm", "990 mL: 158 in tubes, 832 in sacs"),
    ("Pause", "989 mL: 158 in tubes, 831 in sacs"),
  )
  tab.click(button)
  wait(50ms)
  point_to(tab, place(0.0, 88.0))
  tab.pointer_down()
  for depth in [60.0, 600.0, 570.0, 1000.0] {
    point_to(tab, place(0.0, 88.0 + depth * 11.0 / 1500.0))
    skip(tab, 500ms)
  }

  expect tab.is_disabled("Keep this breath")
  tab.pointer_up()
  skip(tab, 500ms)
  tab.click("Keep this breath")
  [row] = kept_rows(tab) else panic("there should be one row")
  expect row.manner == ["By hand"] and row.volumes == volumes
  expect row.flow == "– liters a minute to the sacs"
}

test "the keys can draw a breath in two goes during a pause, and keep it" {
  set_time_limit(20m)
  tab = open_lungs()
  tab.press_in("Pause", "enter")
  tab.focus(css("canvas"))

  // The down arrow draws 450 mL a second.
  for _ in 0..2 {
    tab.key_down("down")
    wait(500ms)
    tab.key_up("down")
    wait(100ms)
  }

  tab.press_in("Keep this breath", "enter")
  [row] = kept_rows(tab) else panic("there should be one row")
  expect row.manner == ["By hand"]
  expect leading_number(row.volumes) is some(came_in) and 430.0 < came_in <= 450.0
}

test "a breath whose depth changed on the way in is kept as mixed" {
  set_time_limit(20m)
  tab = open_lungs()
  skip(tab, 1s)
  tab.type("Depth", "1500")
  skip(tab, 2s)
  tab.click("Keep this breath")
  [row] = kept_rows(tab) else panic("there should be one row")
  expect row.manner == ["Mixed"] and row.flow == "– liters a minute to the sacs"
  expect not tab.overflows_horizontally(css(".kept > div"))
}
