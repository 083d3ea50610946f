import test_tabs { css, open_tab, wait }
import ./helpers/acting {
  Pupil, click, open_lungs, place, point_to, skip, start_drag, steer, watch,
}
import ./helpers/looking { blue_near, count_near, count_under, hue_at }
import ./helpers/reading {
  amount, closeup_distances, handle_words, is_all_open, ledger_column, numbers, readout, stale_sacs,
  story,
}

with test_tabs

test "the first screen has a windpipe, sacs wrapped in blood, a diaphragm, a heart and a body" {
  set_time_limit(20m)
  tab = open_lungs()
  watch(tab, 200ms)
  expect hue_at(tab, 0.0, 20.0) == :cyan and hue_at(tab, -50.0, 20.0) == :dark
  expect hue_at(tab, -20.0, 81.0) == :red and hue_at(tab, -20.0, 90.0) == :dark
  for x in [-42.0, 42.0] {
    expect count_near(tab, x, 66.0, :cyan) >= 4 and count_near(tab, x, 66.0, :red) >= 2
  }

  // Bright blood leaves by the heart's side on the right, and spent blood comes back on the left.
  expect hue_at(tab, 7.0, 66.0) == :red and hue_at(tab, 24.0, 100.0) == :red
  expect hue_at(tab, -1.0, 67.0) == :violet and hue_at(tab, -24.0, 100.0) == :violet
  expect count_near(tab, 0.0, 106.5, :dark) <= 8
}

test "a breath lights the near sacs and then the far ones, and puffs both gases into the room" {
  set_time_limit(20m)
  tab = open_lungs()
  watch(tab, 700ms)
  expect blue_near(tab, -22.0, 28.0) > 150 > blue_near(tab, -41.0, 82.0)
  watch(tab, 800ms)
  expect blue_near(tab, -41.0, 82.0) > 150

  watch(tab, 1900ms)
  expect blue_near(tab, -22.0, 28.0) < 150
  expect [-4.0, 0.0, 4.0].sum(x => count_near(tab, x, 7.0, :amber)) >= 1
  expect [-4.0, 0.0, 4.0].sum(x => count_near(tab, x, 7.0, :cyan)) >= 3
  expect [-4.0, 0.0, 4.0].sum(x => count_near(tab, x, 7.0, :dark)) >= 30
}

test "dragging the handle lowers the diaphragm, and the sacs follow it down" {
  set_time_limit(20m)
  tab = open_lungs()
  watch(tab, 50ms)
  expect hue_at(tab, 0.0, 86.5) == :ivory and tab.is_visible("Pull down")

  start_drag(tab, place(0.0, 88.0), place(0.0, 110.0))
  watch(tab, 1s)
  expect hue_at(tab, 0.0, 97.5) == :ivory and hue_at(tab, -22.0, 92.5) == :red
  expect count_near(tab, -22.0, 85.0, :cyan) >= 4 and tab.is_visible("1,500 mL")
}

test "quick, shallow breaths turn the far tips amber, and their blood violet" {
  set_time_limit(20m)
  tab = open_lungs()
  tab.click("Quick, shallow")
  skip(tab, 45s)
  watch(tab, 50ms)
  expect count_near(tab, -41.0, 82.0, :amber) >= 4 and count_near(tab, -41.0, 82.0, :cyan) == 0
  expect count_near(tab, -41.0, 82.0, :violet) >= 2
  expect count_near(tab, -22.0, 28.0, :cyan) >= 4 and count_near(tab, -22.0, 28.0, :amber) == 0

  // The lower close-up is of a far sac, until its ring is dragged to a near one.
  expect count_near(tab, 78.0, 28.0, :cyan) >= 15 and count_near(tab, 78.0, 84.0, :amber) >= 15
  start_drag(tab, place(46.0, 84.0), place(-20.0, 22.0))
  watch(tab, 50ms)
  expect count_near(tab, 78.0, 84.0, :cyan) >= 15 and count_near(tab, -20.0, 22.0, :ivory) >= 2
}

test "a shown breath goes in, stops short of the far tips, and goes out again" {
  set_time_limit(20m)
  tab = open_lungs()
  tab.click("Quick, shallow")
  watch(tab, 780ms)
  expect not tab.is_checked("Show this breath") and hue_at(tab, 0.0, 20.0) == :cyan

  tab.press_in("Show this breath", "space")
  watch(tab, 1s)
  expect hue_at(tab, 0.0, 20.0) == :magenta and count_near(tab, -22.0, 28.0, :magenta) == 0

  // At the fullest moment, the first ring's sac and its close-up are marked, and the second's dim.
  watch(tab, 500ms)
  expect hue_at(tab, 0.0, 20.0) == :magenta and count_near(tab, -22.0, 28.0, :magenta) >= 4
  expect hue_at(tab, 21.4, 22.8) == :magenta and count_near(tab, 78.0, 28.0, :magenta) >= 20
  expect hue_at(tab, 46.1, 85.8) == :dark and count_near(tab, 78.0, 84.0, :dark) >= 20
  expect blue_near(tab, -41.0, 82.0) < 60

  // It leaves the tubes, but a sac keeps some.
  watch(tab, 650ms)
  expect hue_at(tab, 0.0, 30.0) != :magenta and hue_at(tab, 21.2, 22.7) == :magenta

  tab.click("Pause")
  tab.click("Show this breath")
  watch(tab, 50ms)
  expect hue_at(tab, 21.2, 22.7) == :cyan and count_near(tab, -41.0, 82.0, :cyan) >= 4
}

test "a tap pinches a lung shut, and only that lung goes stale" {
  set_time_limit(20m)
  tab = open_lungs()
  wait(50ms)
  click(tab, place(-7.0, 43.5))
  skip(tab, 37s)
  watch(tab, 400ms)
  expect count_near(tab, -7.0, 43.5, :ivory) >= 4 and count_near(tab, 7.0, 43.5, :ivory) == 0
  expect count_near(tab, -22.0, 28.0, :amber) >= 4 and count_near(tab, -22.0, 28.0, :violet) >= 2
  expect count_near(tab, 22.0, 28.0, :cyan) >= 4 and count_near(tab, 22.0, 28.0, :amber) == 0

  tab.click("Let all go")
  skip(tab, 11s)
  watch(tab, 250ms)
  expect count_near(tab, -22.0, 28.0, :cyan) >= 4 and count_near(tab, -22.0, 28.0, :amber) == 0
}

test "a button pinches a branch too" {
  tab = open_tab("/")
  expect is_all_open(tab)
  tab.click("Pinch a branch")
  tab.click("Pinch a branch")
  tab.click("Let all go")
  expect is_all_open(tab)
}

test "the keyboard can pinch the windpipe, and let it go" {
  set_time_limit(20m)
  tab = open_lungs()
  wait(50ms)
  tab.press_in(css("canvas"), "tab")
  steer(tab, -20, -40)
  tab.press("enter")
  watch(tab, 50ms)
  expect tab.is_enabled("Let all go") and count_near(tab, 4.0, 20.0, :ivory) >= 4

  tab.press("enter")
  expect is_all_open(tab)
}

test "whatever a mouse can do in the picture, the keyboard can" {
  set_time_limit(20m)
  by_keys = each(false, true)
  tab = open_lungs()
  tab.click("Hold")
  wait(50ms)
  tab.press_in(css("canvas"), "tab")
  var pupil = Pupil { tab, by_keys }

  pupil.grip(46, 84)
  pupil.go_to(21, 23)
  pupil.let_go()
  skip(tab, 300ms)
  expect closeup_distances(tab) == [27.0, 27.0]

  // Only the lung on the left is still pinched, which has 1,347 of the sacs.
  for x in [-10, 10, 10] {
    pupil.grip(x, 46)
    if not by_keys { pupil.let_go() }
  }

  pupil.grip(0, 86)
  pupil.go_to(0, 90)
  skip(tab, 600ms)
  expect handle_words(tab) == "260 mL"
  pupil.let_go()
  expect tab.is_visible("Pull down")

  // The close-ups are out of sight to the right, until the picture is moved.
  tab.press_in("Zoom in", "enter")
  tab.press("enter")
  label = tab.bounding_box(css(".labels p:last-child"))
  if by_keys {
    tab.press("shift+tab")
    steer(tab, 120, 0)
  } else {
    pupil.grip(60, 20)
    pupil.go_to(36, 20)
  }

  expect (label.x - tab.bounding_box(css(".labels p:last-child")).x - 120.0).abs() < 1.0
}

test "the crosshair lets the diaphragm go when it loses the focus" {
  set_time_limit(20m)
  tab = open_lungs()
  wait(50ms)
  tab.press_in(css("canvas"), "tab")
  steer(tab, -20, 30)
  tab.press("space")
  expect not tab.is_visible("Pull down") and tab.is_visible(css("#crosshair-keys"))
  tab.press("tab")
  expect tab.is_visible("Pull down") and not tab.is_visible(css("#crosshair-keys"))
}

test "a close-up shows both gases crossing the wall, and the blood turning red" {
  set_time_limit(20m)
  tab = open_lungs()

  // With no breath, the sac's wall stays ten units from the middle of the lens.
  tab.click("Hold")
  watch(tab, 2s)
  expect hue_at(tab, 78.0, 28.0) == :cyan
  expect count_near(tab, 65.6, 28.0, :violet) >= 8 and count_near(tab, 90.4, 28.0, :red) >= 8
  expect [11.0, 11.8].sum(radius => count_under(tab, 78.0, 28.0, radius, :cyan)) >= 1
  expect [11.0, 11.8].sum(radius => count_under(tab, 78.0, 28.0, radius, :amber)) >= 1
}

test "on a phone, numbers match the rings to their close-ups, and no line crosses the chest" {
  set_time_limit(20m)
  tab = open_lungs()
  tab.click("Hold")
  tab.resize(390, 844)
  watch(tab, 100ms)
  expect tab.texts(css(".labels strong")) == ["1", "1", "2", "2"]

  // Here a unit is 3.2 pixels. Each number is just under its ring, or on the rim of its lens.
  places = [(21.0, 23.0, 6.0), (-28.0, 140.0, 20.0), (46.0, 84.0, 6.0), (28.0, 140.0, 20.0)]
  for at, (x, y, reach) in places {
    box = tab.bounding_box(css(".labels p:nth-child({at + 1} of :has(strong))"))
    across = (box.x + box.width / 2.0 - 195.0) / 3.2 - x
    down = (box.y + box.height / 2.0) / 3.2 - y
    expect across.hypot(down) < reach
  }

  // The first ring's line would cross this dark gap, under the handle's words.
  expect List
    .filled_by(40, at => tab.color_at(css("canvas"), 140.0 + F64(at), 326.0).r)
    .all(red => red < 50)
}

test "zooming in fills the picture with sacs, and a second finger doesn't jerk the diaphragm" {
  set_time_limit(20m)
  tab = open_lungs()
  wait(50ms)
  tab.finger_down(css("canvas"), 300.0, 440.0)
  tab.finger_down(css("canvas"), 100.0, 560.0, finger: 2)
  tab.finger_move(css("canvas"), 100.0, 590.0, finger: 2)
  watch(tab, 1s)
  expect hue_at(tab, -20.0, 80.0) == :red and count_near(tab, 50.0, 110.0, :dark) == 25

  tab.cancel_touch()
  tab.click("Zoom in")
  tab.click("Zoom in")
  watch(tab, 50ms)
  expect count_near(tab, 50.0, 110.0, :cyan) >= 4
}

test "a pause stops the rhythm, but the down arrow still draws a breath" {
  set_time_limit(20m)
  tab = open_lungs()
  tab.click("Pause")
  watch(tab, 1900ms)
  expect hue_at(tab, -20.0, 80.0) == :red and tab.is_visible("Play")

  tab.focus(css("canvas"))
  tab.key_down("down")
  watch(tab, 4s)
  expect hue_at(tab, -22.0, 92.5) == :red
}

test "a touch of the down arrow doesn't take the diaphragm out of the pointer's hand" {
  set_time_limit(20m)
  tab = open_lungs()
  wait(50ms)
  start_drag(tab, place(0.0, 88.0), place(0.0, 93.5))
  skip(tab, 600ms)
  expect handle_words(tab) == "750 mL"

  tab.key_down("down")
  skip(tab, 300ms)
  tab.key_up("down")
  skip(tab, 600ms)
  expect handle_words(tab) == "750 mL"
}

test "the diaphragm is held for just as long as the pointer or the key holds it" {
  set_time_limit(20m)
  tab = open_lungs()
  wait(50ms)
  point_to(tab, place(0.0, 88.0))

  // Each takes hold and lets go, both while the other holds and while it doesn't.
  var by_pointer = false, by_key = false
  for is_key in [false, true, false, true, true, false, true, false] {
    if is_key {
      by_key = not by_key
      if by_key { tab.key_down("down") } else { tab.key_up("down") }
    } else {
      by_pointer = not by_pointer
      if by_pointer { tab.pointer_down() } else { tab.pointer_up() }
    }

    wait(50ms)
    expect tab.is_visible("Pull down") == not (by_pointer or by_key)
  }
}

test "the figures and the words tell of the stale tips too" {
  set_time_limit(20m)
  tab = open_lungs()
  expect readout(tab, "Stale sacs") == "0 of 2,620"
  expect readout(tab, "Oxygen in the blood") == "97% full"
  expect tab.texts(css(".labels span"))[..2] == ["14.0% oxygen", "6.0% carbon dioxide"]

  tab.click("Quick, shallow")
  skip(tab, 21s)
  expect story(tab).contains("turns back before it reaches the far tips")
  expect 500.0 < stale_sacs(tab) < 1500.0 and 90.0 < amount(tab, "Oxygen in the blood") < 95.0
  (oxygen, carbon_dioxide) =
    (numbers(tab, css(".labels .oxygen")), numbers(tab, css(".labels .carbon-dioxide")))
  expect oxygen[0] > 13.0 and oxygen[1] < 9.0 and carbon_dioxide[0] < carbon_dioxide[1]
  expect tab.bounding_box(css(".bands :first-child")).height
    > tab.bounding_box(css(".bands :last-child")).height * 1.5

  // The last label is centered under the lower lens, which ends 515 pixels down.
  label = tab.bounding_box(css(".labels p:last-child"))
  expect (label.x + label.width / 2.0 - 1050.0).abs() < 1.0 and 515.0 < label.y < 525.0
}

test "a runner's warning stays up through the next breath" {
  set_time_limit(20m)
  tab = open_lungs()
  tab.click("Running")
  skip(tab, 8s)
  for _ in 0..16 {
    expect story(tab).contains("would be gasping")
    skip(tab, 125ms)
  }
}

test "the ledger's lines change, and still add up to the same totals" {
  set_time_limit(20m)
  tab = open_lungs()
  expect tab.texts(css(".ledger th")) == ["In mL", "Oxygen", "Carbon dioxide"]
  expect tab.texts(css(".ledger td:nth-child(1)"))
    == ["Room", "Airway", "Blood", "Body", "Burned", "Total"]
  (oxygen, carbon_dioxide) = (ledger_column(tab, "Oxygen"), ledger_column(tab, "Carbon dioxide"))
  expect oxygen.room == 8_360_000_000_000 and carbon_dioxide.room == 16_000_000_000

  // The airway starts with 997.1024 mL of used air. For each of the 2,620 sacs, the blood has six
  // bright loads and five spent ones, and the body has one and a half spent ones.
  expect oxygen.airway == 139_594_336 and carbon_dioxide.airway == 59_826_144
  expect oxygen.blood == 162_964_000 and carbon_dioxide.blood == 228_988_000
  expect oxygen.body == 19_650_000 and carbon_dioxide.body == 33_798_000
  expect oxygen.burned == 0 and carbon_dioxide.burned == 0

  // A runner burns 21 mL a second.
  tab.click("Running")
  skip(tab, 5s)
  (used, made) = (ledger_column(tab, "Oxygen"), ledger_column(tab, "Carbon dioxide"))
  expect used.room < oxygen.room and made.room > carbon_dioxide.room
  expect 100_000_000 < used.burned <= 106_000_000 and made.burned == -used.burned
  expect used.added_up() == used.total == oxygen.total
  expect made.added_up() == made.total == carbon_dioxide.total
}

test "the buttons and the sliders set the same rhythm" {
  tab = open_tab("/")
  tab.click("Slow, deep")
  expect tab.texts(css(".slider span")) == ["8 a minute", "1,000 mL"]
  expect tab.texts(css("[aria-pressed=true]")) == ["Slow, deep", "Sitting"]

  tab.type("Rate", "30")
  tab.type("Depth", "1200")
  tab.click("Running")
  expect tab.is_visible("Rhythm set to 36.0 liters a minute")
  expect tab.texts(css("[aria-pressed=true]")) == ["Running"]
}

test "a key explains the colors, and what stale means" {
  key = open_tab("/").texts(css(".key li"))
  expect key.size == 5 and key.has("Carbon dioxide, and stale air: under 10% oxygen")
}

test "no run of clicks and keys makes the page panic" {
  set_time_limit(20m)
  tab = open_lungs()
  for _ in 0..8 {
    tab.run_random_steps(8)
    skip(tab, 300ms)
  }

  oxygen = ledger_column(tab, "Oxygen")
  expect oxygen.added_up() == oxygen.total == 8_360_322_208_336
}

test "the picture comes back after the GPU is lost" {
  set_time_limit(20m)
  tab = open_lungs()
  watch(tab, 100ms)
  tab.lose_gpu(missing_for: 1s)
  watch(tab, 3s)
  expect hue_at(tab, 0.0, 20.0) == :cyan
}

test "a browser with no GPU is told so" {
  tab = open_tab("/")
  expect tab.is_visible("This page needs WebGPU.")
}
