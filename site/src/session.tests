// Where taps and drags land on the page. Points are in pixels from the picture's top left.
import test_tabs { BrowserTab, css, wait }
import ./looking { count_near, numbers, open_lungs, skip, watch }

with test_tabs

fn open_paused() -> BrowserTab {
  tab = open_lungs()
  tab.click("Pause")
  wait(50ms)
  tab
}

fn click(tab: BrowserTab, x: F64, y: F64) {
  tab.point_at(css("canvas"), x, y)
  tab.pointer_down()
  tab.pointer_up()
}

fn zoom_fully(tab: BrowserTab, x: F64, y: F64) {
  tab.finger_down(css("canvas"), x - 10.0, y)
  tab.finger_down(css("canvas"), x + 10.0, y, finger: 2)
  tab.finger_move(css("canvas"), x - 150.0, y)
  tab.finger_move(css("canvas"), x + 150.0, y, finger: 2)
  tab.finger_up()
  tab.finger_up(finger: 2)
  expect tab.is_disabled("Zoom in")
}

fn is_all_open(tab: BrowserTab) -> Bool { tab.is_disabled("Let all go") }

fn stale_after_playing(tab: BrowserTab) -> F64 {
  tab.click("Play")
  skip(tab, 20s)
  numbers(tab, css(".figures dd"))[0]
}

fn sacs_reached(tab: BrowserTab) -> F64 { numbers(tab, css(".breath dd"))[3] }

// How many cells from the room each close-up is.
fn distances(tab: BrowserTab) -> List<F64> {
  skip(tab, 200ms)
  numbers(tab, css(".labels b:has(+ .oxygen)"))
}

test "a tap on a branch of 5 sacs shuts those alone, zoomed in or not" {
  set_time_limit(20m)
  tab = open_paused()
  if each(true, false) { zoom_fully(tab, 248.0, 247.0) }
  click(tab, 248.0, 247.0)
  expect stale_after_playing(tab) == 5.0 and sacs_reached(tab) == 2615.0
}

test "a click on a tube beside a ring pinches it, and leaves the ring" {
  set_time_limit(20m)
  tab = open_paused()
  click(tab, 515.0, 410.0)
  expect stale_after_playing(tab) == 32.0 and distances(tab) == [27.0, 82.0]
}

test "a drag from a tube beside a ring moves the ring, and pinches nothing" {
  set_time_limit(20m)
  tab = open_paused()
  tab.point_at(css("canvas"), 515.0, 410.0)
  tab.pointer_down()
  tab.point_at(css("canvas"), 150.0, 300.0)
  tab.pointer_up()
  expect distances(tab) == [27.0, 46.0] and is_all_open(tab)
  watch(tab, 50ms)
  expect count_near(tab, -30.0, 60.0, :ivory) >= 2
}

test "a tap on a sac that's far from any tube pinches nothing" {
  set_time_limit(20m)
  tab = open_paused()
  zoom_fully(tab, 490.0, 389.0)
  click(tab, 490.0, 389.0)
  expect is_all_open(tab)
}

test "a click just off the windpipe shuts it" {
  set_time_limit(20m)
  tab = open_paused()
  click(tab, 320.0, 100.0)
  expect stale_after_playing(tab) == 2620.0
}

test "a click on the trunk beside a pinched branch shuts both" {
  set_time_limit(20m)
  tab = open_paused()
  click(tab, 224.0, 222.0)
  click(tab, 237.0, 238.0)
  expect stale_after_playing(tab) == 1183.0
  expect (numbers(tab, css(".breath dd"))[0] - 272.0).abs() <= 3.0
}

test "a click on a pinch's finger lets it go, though there's another tube under it" {
  set_time_limit(20m)
  tab = open_paused()
  click(tab, 237.0, 238.0)
  expect not is_all_open(tab)
  click(tab, 224.0, 222.0)
  expect is_all_open(tab)
}

test "a click on the windpipe just below its pinch lets it go" {
  set_time_limit(20m)
  tab = open_paused()
  click(tab, 300.0, 100.0)
  expect not is_all_open(tab)
  click(tab, 300.0, 122.0)
  expect is_all_open(tab)
}
