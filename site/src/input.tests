// How the mouse, the fingers and the keys work the picture. taps.tests has where a tap lands.
import test_tabs { css, wait }
import ./helpers/acting {
  Pupil, click, click_in_place, open_lungs, open_paused, pixel, place, point_to, skip, start_drag,
  start_slide, steer, watch,
}
import ./helpers/looking { count_near, hue_at }
import ./helpers/reading {
  closeup_distances, handle_words, is_all_open, kept_rows, leading_number, stale_after_playing,
}

with test_tabs

test "the keyboard can pinch the windpipe, and let it go" {
  set_time_limit(20m)
  tab = open_lungs()
  wait(50ms)
  tab.press_in(css("canvas"), "tab")
  steer(tab, -20, -40)
  tab.press("enter")
  watch(tab, 50ms)
  expect tab.is_enabled("Let all go") and count_near(tab, 4.0, 20.0, :ivory) >= 4

  tab.press("enter")
  expect is_all_open(tab)
}

test "whatever a mouse can do in the picture, the keyboard can" {
  set_time_limit(20m)
  by_keys = each(false, true)
  tab = open_lungs()
  tab.click("Hold")
  wait(50ms)
  tab.press_in(css("canvas"), "tab")
  var pupil = Pupil { tab, by_keys }

  pupil.grip(46, 84)
  pupil.go_to(21, 23)
  pupil.let_go()
  skip(tab, 300ms)
  expect closeup_distances(tab) == [27.0, 27.0]

  // Only the lung on the left is still pinched, which has 1,347 of the sacs.
  for x in [-10, 10, 10] {
    pupil.grip(x, 46)
    if not by_keys { pupil.let_go() }
  }

  pupil.grip(0, 86)
  pupil.go_to(0, 90)
  skip(tab, 600ms)
  expect handle_words(tab) == "260 mL"
  pupil.let_go()
  expect tab.is_visible("Pull down")

  // The close-ups are out of sight to the right, until the picture is moved.
  tab.press_in("Zoom in", "enter")
  tab.press("enter")
  label = tab.bounding_box(css(".labels p:last-child"))
  if by_keys {
    tab.press("shift+tab")
    steer(tab, 120, 0)
  } else {
    pupil.grip(60, 20)
    pupil.go_to(36, 20)
  }

  expect (label.x - tab.bounding_box(css(".labels p:last-child")).x - 120.0).abs() < 1.0
}

test "the crosshair lets the diaphragm go when it loses the focus" {
  set_time_limit(20m)
  tab = open_lungs()
  wait(50ms)
  tab.press_in(css("canvas"), "tab")
  steer(tab, -20, 30)
  tab.press("space")
  expect not tab.is_visible("Pull down") and tab.is_visible(css("#crosshair-keys"))
  tab.press("tab")
  expect tab.is_visible("Pull down") and not tab.is_visible(css("#crosshair-keys"))
}

test "zooming in fills the picture with sacs, and a second finger doesn't jerk the diaphragm" {
  set_time_limit(20m)
  tab = open_lungs()
  wait(50ms)
  tab.finger_down(css("canvas"), 300.0, 440.0)
  tab.finger_down(css("canvas"), 100.0, 560.0, finger: 2)
  tab.finger_move(css("canvas"), 100.0, 590.0, finger: 2)
  watch(tab, 1s)
  expect hue_at(tab, -20.0, 80.0) == :red and count_near(tab, 50.0, 110.0, :dark) == 25

  tab.cancel_touch()
  tab.click("Zoom in")
  tab.click("Zoom in")
  watch(tab, 50ms)
  expect count_near(tab, 50.0, 110.0, :cyan) >= 4
}

test "a pause stops the rhythm, but the down arrow still draws a breath" {
  set_time_limit(20m)
  tab = open_lungs()
  tab.click("Pause")
  watch(tab, 1900ms)
  expect hue_at(tab, -20.0, 80.0) == :red and tab.is_visible("Play")

  tab.focus(css("canvas"))
  tab.key_down("down")
  watch(tab, 4s)
  expect hue_at(tab, -22.0, 92.5) == :red
}

test "a touch of the down arrow doesn't take the diaphragm out of the pointer's hand" {
  set_time_limit(20m)
  tab = open_lungs()
  wait(50ms)
  start_drag(tab, place(0.0, 88.0), place(0.0, 93.5))
  skip(tab, 600ms)
  expect handle_words(tab) == "750 mL"

  tab.key_down("down")
  skip(tab, 300ms)
  tab.key_up("down")
  skip(tab, 600ms)
  expect handle_words(tab) == "750 mL"
}

test "the diaphragm is held for just as long as the pointer or the key holds it" {
  set_time_limit(20m)
  tab = open_lungs()
  wait(50ms)
  point_to(tab, place(0.0, 88.0))

  // Each takes hold and lets go, both while the other holds and while it doesn't.
  var by_pointer = false, by_key = false
  for is_key in [false, true, false, true, true, false, true, false] {
    if is_key {
      by_key = not by_key
      if by_key { tab.key_down("down") } else { tab.key_up("down") }
    } else {
      by_pointer = not by_pointer
      if by_pointer { tab.pointer_down() } else { tab.pointer_up() }
    }

    wait(50ms)
    expect tab.is_visible("Pull down") == not (by_pointer or by_key)
  }
}

test "neither a right click nor a canceled touch pinches, and a canceled pull lets go" {
  set_time_limit(20m)
  tab = open_paused()
  point_to(tab, pixel(300.0, 100.0))
  tab.right_click(css("canvas"))
  expect is_all_open(tab)
  tab.finger_down(css("canvas"), 300.0, 100.0)
  tab.cancel_touch()
  expect is_all_open(tab)

  start_slide(tab, pixel(300.0, 440.0), pixel(300.0, 462.0))
  skip(tab, 1s)
  expect handle_words(tab) == "600 mL"
  tab.cancel_touch()
  expect handle_words(tab) == "Pull down"
}

test "tabbing away with the down arrow held finishes its breath, which can be kept" {
  set_time_limit(20m)
  tab = open_paused()
  tab.focus(css("canvas"))
  tab.key_down("down")
  wait(1s)
  expect handle_words(tab) != "Pull down"
  tab.press("tab")
  expect handle_words(tab) == "Pull down"

  tab.click("Keep this breath")
  [row] = kept_rows(tab) else panic("there should be one row")
  expect row.manner == ["By hand"]
  expect leading_number(row.volumes) is some(came_in) and (came_in - 448.0).abs() <= 10.0
}

test "Enter pinches once however long it's held, and not at all with Ctrl" {
  set_time_limit(20m)
  tab = open_paused()
  tab.focus(css(".crosshair"))
  steer(tab, -20, -40)
  tab.press("ctrl+enter")
  expect is_all_open(tab)

  tab.key_down("enter")
  expect not is_all_open(tab)
  for _ in 0..3 {
    tab.key_repeat("enter")
    expect not is_all_open(tab)
  }

  tab.key_up("enter")
  expect stale_after_playing(tab) == 2620.0
}

test "a click goes to what's under a still mouse, though the crosshair was used since it moved" {
  set_time_limit(20m)
  tab = open_paused()
  point_to(tab, pixel(394.0, 287.0))
  tab.focus(css(".crosshair"))
  steer(tab, -20, -40)
  click_in_place(tab)
  expect stale_after_playing(tab) == 58.0
}

test "a second finger can't let a pinch go while the first holds the diaphragm" {
  set_time_limit(20m)
  tab = open_paused()
  click(tab, pixel(300.0, 100.0))
  start_slide(tab, pixel(300.0, 440.0), pixel(300.0, 462.0))
  skip(tab, 1s)
  tab.finger_down(css("canvas"), 300.0, 100.0, finger: 2)
  tab.finger_up(finger: 2)
  skip(tab, 200ms)
  expect not is_all_open(tab) and handle_words(tab) == "0 mL"

  tab.finger_up()
  expect not is_all_open(tab) and handle_words(tab) == "Pull down"
}
