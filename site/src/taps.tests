// Where taps and drags land on the page. targets.tests holds many more places to the same rule.
import test_tabs { BrowserTab, css, wait }
import ./helpers/acting {
  click, click_in_place, drag, open_lungs, open_paused, pixel, point_to, skip, slide, steer, watch,
}
import ./helpers/looking { count_near }
import ./helpers/reading {
  amount, closeup_distances, expect_about, is_all_open, stale_after_playing,
}

with test_tabs

fn zoom_fully(tab: BrowserTab, x: F64, y: F64) {
  tab.finger_down(css("canvas"), x - 10.0, y)
  tab.finger_down(css("canvas"), x + 10.0, y, finger: 2)
  tab.finger_move(css("canvas"), x - 150.0, y)
  tab.finger_move(css("canvas"), x + 150.0, y, finger: 2)
  tab.finger_up()
  tab.finger_up(finger: 2)
  expect tab.is_disabled("Zoom in")
}

// The words under the close-ups take a moment to follow a ring.
fn settled_distances(tab: BrowserTab) -> List<F64> {
  skip(tab, 200ms)
  closeup_distances(tab)
}

test "a tap on a branch of 5 sacs shuts those alone, zoomed in or not" {
  set_time_limit(20m)
  tab = open_paused()
  if each(true, false) { zoom_fully(tab, 248.0, 247.0) }
  click(tab, pixel(248.0, 247.0))
  expect stale_after_playing(tab) == 5.0 and amount(tab, "Sacs reached") == 2615.0
}

test "a click on a tube beside a ring pinches it, and leaves the ring" {
  set_time_limit(20m)
  tab = open_paused()
  click(tab, pixel(515.0, 410.0))
  expect stale_after_playing(tab) == 32.0 and settled_distances(tab) == [27.0, 82.0]
}

test "a drag from a tube beside a ring moves the ring, and pinches nothing" {
  set_time_limit(20m)
  tab = open_paused()
  drag(tab, pixel(515.0, 410.0), pixel(150.0, 300.0))
  expect settled_distances(tab) == [27.0, 46.0] and is_all_open(tab)
  watch(tab, 50ms)
  expect count_near(tab, -30.0, 60.0, :ivory) >= 2
}

test "a click inside a ring moves it to the sac that was clicked, and pinches nothing" {
  set_time_limit(20m)
  tab = open_paused()
  expect settled_distances(tab) == [27.0, 82.0]
  click(tab, pixel(400.0, 119.0))
  expect is_all_open(tab) and settled_distances(tab) == [28.0, 82.0]
}

test "a sac that's far from any tube has no faint fingers, and a tap on it pinches nothing" {
  set_time_limit(20m)
  tab = open_paused()
  zoom_fully(tab, 490.0, 389.0)
  point_to(tab, pixel(490.0, 389.0))
  expect faint_fingers_near(tab, 490.0, 389.0) is none
  click(tab, pixel(490.0, 389.0))
  expect is_all_open(tab)
}

test "a click just off the windpipe shuts it" {
  set_time_limit(20m)
  tab = open_paused()
  click(tab, pixel(320.0, 100.0))
  expect stale_after_playing(tab) == 2620.0
}

test "a click on the trunk beside a pinched branch shuts both" {
  set_time_limit(20m)
  tab = open_paused()
  click(tab, pixel(224.0, 222.0))
  click(tab, pixel(237.0, 238.0))
  expect stale_after_playing(tab) == 1183.0
  expect_about(tab, "Came in with this breath", 272.0, within: 3.0)
}

test "a click on a pinch's finger lets it go, though there's another tube under it" {
  set_time_limit(20m)
  tab = open_paused()
  click(tab, pixel(237.0, 238.0))
  expect not is_all_open(tab)
  click(tab, pixel(224.0, 222.0))
  expect is_all_open(tab)
}

test "a click on the windpipe just below its pinch lets it go" {
  set_time_limit(20m)
  tab = open_paused()
  click(tab, pixel(300.0, 100.0))
  expect not is_all_open(tab)
  click(tab, pixel(300.0, 122.0))
  expect is_all_open(tab)
}

fn grid_around(x: F64, y: F64) -> List<(F64, F64)> {
  List.filled_by(225, k => (x + F64(k % 15 - 7) * 4.0, y + F64(k / 15 - 7) * 4.0))
}

// How red the picture is at some points. Fingers are redder than all that's near them.
fn reds(tab: BrowserTab, points: [(F64, F64)]) -> List<Int> {
  watch(tab, 50ms)
  points.map(((x, y)) => tab.color_at(css("canvas"), x, y).r)
}

// The middle of the faint fingers, if they show near the mouse. It then leaves, and comes back.
fn faint_fingers_near(tab: BrowserTab, x: F64, y: F64) -> (F64, F64)? {
  grid = grid_around(x, y)
  pointed = reds(tab, grid)
  tab.hover(css("h1"))
  plain = reds(tab, grid)
  point_to(tab, pixel(x, y))

  var lit = List<(F64, F64)>()
  for index, point in grid {
    if pointed[index] > plain[index] + 10 { lit.push(point) }
  }

  if lit.is_empty() { return none }
  (lit.sum(point => point.0) / F64(lit.size), lit.sum(point => point.1) / F64(lit.size))
}

test "the faint fingers move to whichever tube a breath brings under a still mouse" {
  set_time_limit(20m)
  tab = open_lungs()
  wait(50ms)
  point_to(tab, pixel(394.0, 287.0))

  // These are the branch of 58 sacs at 0.3 seconds, the trunk of 702 at 1.9, and the branch at 3.7.
  for (time, x, y) in [(250ms, 394.0, 287.5), (1600ms, 399.0, 284.0), (1800ms, 394.0, 287.0)] {
    wait(time)
    tab.press_in("Pause", "enter")
    expect faint_fingers_near(tab, 394.0, 287.0) is some((across, down))
      and (across - x).hypot(down - y) < 2.5
    tab.press_in("Play", "enter")
  }
}

test "a click shuts the tube that a breath has brought under it" {
  set_time_limit(20m)
  (time, reached) = each((1850ms, 1918.0), (3650ms, 2562.0))
  tab = open_lungs()
  wait(50ms)
  point_to(tab, pixel(394.0, 287.0))
  wait(time)
  click_in_place(tab)
  skip(tab, 8s)
  expect amount(tab, "Sacs reached") == reached
}

test "a slow, shaky click shuts the tube that it went down on" {
  set_time_limit(20m)
  tab = open_lungs()
  wait(300ms)
  point_to(tab, pixel(394.0, 287.0))
  tab.pointer_down()
  wait(1600ms)
  point_to(tab, pixel(395.0, 287.0))
  tab.pointer_up()
  skip(tab, 8s)
  expect amount(tab, "Sacs reached") == 2562.0
}

type Pointing = absent | still | restless

// What's drawn around the mouse or the crosshair, after each way that the picture can move.
fn pictures_after_moves(by_keys: Bool, pointing: Pointing) -> List<List<Int>> {
  tab = open_lungs()
  wait(50ms)
  if pointing != :absent and by_keys {
    tab.focus(css(".crosshair"))
    steer(tab, -8, -10)
  }

  if pointing != :absent and not by_keys { point_to(tab, pixel(360.0, 250.0)) }
  var pictures = List<List<Int>>(), y = 250.0
  for move in 0..3 {
    if move == 0 { wait(1500ms) }
    if move == 1 { tab.scroll_by(css("canvas"), 0.0, -100.0) }
    if move == 2 { tab.resize(1160, 560) }
    if move == 2 and by_keys { y -= 20.0 }
    wait(35ms)
    if pointing == :restless and by_keys {
      for key in ["left", "right"] { tab.press(key) }
    }

    if pointing == :restless and not by_keys {
      for x in [350.0, 360.0] { point_to(tab, pixel(x, y)) }
    }

    pictures.push(reds(tab, grid_around(360.0, y)))
  }

  tab.close()
  pictures
}

test "a pointer that kept still shows the same faint fingers as one that has just arrived" {
  set_time_limit(20m)
  by_keys = each(false, true)
  (still, absent) = (pictures_after_moves(by_keys, :still), pictures_after_moves(by_keys, :absent))
  for move, picture in pictures_after_moves(by_keys, :restless) {
    expect picture == still[move] and picture != absent[move]
  }
}

test "with the crosshair on one tube, the faint fingers go to the mouse once it's moved" {
  set_time_limit(20m)
  tab = open_paused()
  tab.focus(css(".crosshair"))
  steer(tab, -20, -40)
  point_to(tab, pixel(394.0, 287.0))
  expect faint_fingers_near(tab, 394.0, 287.0) is some((x, y))
    and (x - 394.0).hypot(y - 287.0) < 2.5
}

test "a finger leaves no faint fingers behind, and two zoom even if one is beside a ring" {
  set_time_limit(20m)
  tab = open_paused()
  zoom_fully(tab, 525.0, 410.0)
  expect is_all_open(tab) and settled_distances(tab) == [27.0, 82.0]

  tab.click("Show all")
  grid = grid_around(394.0, 287.0)
  before = reds(tab, grid)
  for is_open in [false, true] {
    tab.finger_down(css("canvas"), 394.0, 287.0)
    tab.finger_up()
    expect is_all_open(tab) == is_open and (reds(tab, grid) == before) == is_open
  }
}

// The middle of a ring's number, and its radius. On a phone, the picture starts at the window's
// corner.
fn number_of(tab: BrowserTab, ring: Size) -> (F64, F64, F64) {
  box = tab.bounding_boxes(css(".labels strong"))[2 * ring]
  (box.x + box.width / 2.0, box.y + box.height / 2.0, box.width / 2.0)
}

test "on a phone, a tap on a ring's number changes nothing, and a drag moves the ring" {
  set_time_limit(20m)
  tab = open_paused()
  tab.resize(390, 844)
  wait(50ms)
  for ring in 0..2 {
    (x, y, _) = number_of(tab, ring)
    before = settled_distances(tab)
    slide(tab, pixel(x, y), pixel(x, y))
    expect is_all_open(tab)
      and settled_distances(tab) == before
      and before[ring] == [27.0, 82.0][ring]

    // The number stays under the finger, as nearly as the sacs allow.
    slide(tab, pixel(x, y), pixel(100.0, 200.0))
    (moved_x, moved_y, _) = number_of(tab, ring)
    expect (moved_x - 100.0).hypot(moved_y - 200.0) < 4.0
    expect is_all_open(tab) and settled_distances(tab)[ring] == 39.0
  }
}

test "all of a number that shows takes a shaky tap or a drag, in any window and at any zoom" {
  set_time_limit(20m)
  (width, height, zooms) = each((320, 568, 0), (390, 844, 2), (800, 1500, 0))
  tab = open_paused()
  tab.resize(width, height)
  for _ in 0..zooms { tab.click("Zoom in") }
  wait(50ms)

  for turn in 0..8 {
    (x, y, radius) = number_of(tab, 0)
    (across, down) = (F64(turn).cos() * radius, F64(turn).sin() * radius)
    slide(tab, pixel(x + across, y + down), pixel(x + across + 3.0, y + down))
    expect is_all_open(tab) and number_of(tab, 0) == (x, y, radius)

    shift = if turn % 2 == 0 { 25.0 } else { -25.0 }
    slide(tab, pixel(x + across, y + down), pixel(x + across, y + down + shift))
    wait(50ms)
    expect is_all_open(tab) and (number_of(tab, 0).1 - y - shift).abs() < 10.0
  }
}

test "a pinch's fingers show through a number, and take a tap before it" {
  set_time_limit(20m)
  tab = open_paused()
  tab.resize(390, 844)
  wait(50ms)
  click(tab, pixel(228.0, 147.0))
  expect not is_all_open(tab) and tab.count(css(".covered")) == 0

  (x, y, _) = number_of(tab, 0)
  slide(tab, pixel(x, y), pixel(230.0, 142.0))
  expect not is_all_open(tab) and tab.texts(css(".covered")) == ["1"]
  click(tab, pixel(231.0, 143.0))
  expect is_all_open(tab) and tab.count(css(".covered")) == 0
}
