// What the picture shows, and that the page as a whole keeps going.
import test_tabs { open_tab, wait }
import ./helpers/acting { click, open_lungs, place, skip, start_drag, watch }
import ./helpers/looking { blue_near, count_near, count_under, hue_at }
import ./helpers/reading { ledger_column }

with test_tabs

test "the first screen has a windpipe, sacs wrapped in blood, a diaphragm, a heart and a body" {
  set_time_limit(20m)
  tab = open_lungs()
  watch(tab, 200ms)
  expect hue_at(tab, 0.0, 20.0) == :cyan and hue_at(tab, -50.0, 20.0) == :dark
  expect hue_at(tab, -20.0, 81.0) == :red and hue_at(tab, -20.0, 90.0) == :dark
  for x in [-42.0, 42.0] {
    expect count_near(tab, x, 66.0, :cyan) >= 4 and count_near(tab, x, 66.0, :red) >= 2
  }

  // Bright blood leaves by the heart's side on the right, and spent blood comes back on the left.
  expect hue_at(tab, 7.0, 66.0) == :red and hue_at(tab, 24.0, 100.0) == :red
  expect hue_at(tab, -1.0, 67.0) == :violet and hue_at(tab, -24.0, 100.0) == :violet
  expect count_near(tab, 0.0, 106.5, :dark) <= 8
}

test "a breath lights the near sacs and then the far ones, and puffs both gases into the room" {
  set_time_limit(20m)
  tab = open_lungs()
  watch(tab, 700ms)
  expect blue_near(tab, -22.0, 28.0) > 150 > blue_near(tab, -41.0, 82.0)
  watch(tab, 800ms)
  expect blue_near(tab, -41.0, 82.0) > 150

  watch(tab, 1900ms)
  expect blue_near(tab, -22.0, 28.0) < 150
  expect [-4.0, 0.0, 4.0].sum(x => count_near(tab, x, 7.0, :amber)) >= 1
  expect [-4.0, 0.0, 4.0].sum(x => count_near(tab, x, 7.0, :cyan)) >= 3
  expect [-4.0, 0.0, 4.0].sum(x => count_near(tab, x, 7.0, :dark)) >= 30
}

test "dragging the handle lowers the diaphragm, and the sacs follow it down" {
  set_time_limit(20m)
  tab = open_lungs()
  watch(tab, 50ms)
  expect hue_at(tab, 0.0, 86.5) == :ivory and tab.is_visible("Pull down")

  start_drag(tab, place(0.0, 88.0), place(0.0, 110.0))
  watch(tab, 1s)
  expect hue_at(tab, 0.0, 97.5) == :ivory and hue_at(tab, -22.0, 92.5) == :red
  expect count_near(tab, -22.0, 85.0, :cyan) >= 4 and tab.is_visible("1,500 mL")
}

test "quick, shallow breaths turn the far tips amber, and their blood violet" {
  set_time_limit(20m)
  tab = open_lungs()
  tab.click("Quick, shallow")
  skip(tab, 45s)
  watch(tab, 50ms)
  expect count_near(tab, -41.0, 82.0, :amber) >= 4 and count_near(tab, -41.0, 82.0, :cyan) == 0
  expect count_near(tab, -41.0, 82.0, :violet) >= 2
  expect count_near(tab, -22.0, 28.0, :cyan) >= 4 and count_near(tab, -22.0, 28.0, :amber) == 0

  // The lower close-up is of a far sac, until its ring is dragged to a near one.
  expect count_near(tab, 78.0, 28.0, :cyan) >= 15 and count_near(tab, 78.0, 84.0, :amber) >= 15
  start_drag(tab, place(46.0, 84.0), place(-20.0, 22.0))
  watch(tab, 50ms)
  expect count_near(tab, 78.0, 84.0, :cyan) >= 15 and count_near(tab, -20.0, 22.0, :ivory) >= 2
}

test "a shown breath goes in, stops short of the far tips, and goes out again" {
  set_time_limit(20m)
  tab = open_lungs()
  tab.click("Quick, shallow")
  watch(tab, 780ms)
  expect not tab.is_checked("Show this breath") and hue_at(tab, 0.0, 20.0) == :cyan

  tab.press_in("Show this breath", "space")
  watch(tab, 1s)
  expect hue_at(tab, 0.0, 20.0) == :magenta and count_near(tab, -22.0, 28.0, :magenta) == 0

  // At the fullest moment, the first ring's sac and its close-up are marked, and the second's dim.
  watch(tab, 500ms)
  expect hue_at(tab, 0.0, 20.0) == :magenta and count_near(tab, -22.0, 28.0, :magenta) >= 4
  expect hue_at(tab, 21.4, 22.8) == :magenta and count_near(tab, 78.0, 28.0, :magenta) >= 20
  expect hue_at(tab, 46.1, 85.8) == :dark and count_near(tab, 78.0, 84.0, :dark) >= 20
  expect blue_near(tab, -41.0, 82.0) < 60

  // It leaves the tubes, but a sac keeps some.
  watch(tab, 650ms)
  expect hue_at(tab, 0.0, 30.0) != :magenta and hue_at(tab, 21.2, 22.7) == :magenta

  tab.click("Pause")
  tab.click("Show this breath")
  watch(tab, 50ms)
  expect hue_at(tab, 21.2, 22.7) == :cyan and count_near(tab, -41.0, 82.0, :cyan) >= 4
}

test "a tap pinches a lung shut, and only that lung goes stale" {
  set_time_limit(20m)
  tab = open_lungs()
  wait(50ms)
  click(tab, place(-7.0, 43.5))
  skip(tab, 37s)
  watch(tab, 400ms)
  expect count_near(tab, -7.0, 43.5, :ivory) >= 4 and count_near(tab, 7.0, 43.5, :ivory) == 0
  expect count_near(tab, -22.0, 28.0, :amber) >= 4 and count_near(tab, -22.0, 28.0, :violet) >= 2
  expect count_near(tab, 22.0, 28.0, :cyan) >= 4 and count_near(tab, 22.0, 28.0, :amber) == 0

  tab.click("Let all go")
  skip(tab, 11s)
  watch(tab, 250ms)
  expect count_near(tab, -22.0, 28.0, :cyan) >= 4 and count_near(tab, -22.0, 28.0, :amber) == 0
}

test "a close-up shows both gases crossing the wall, and the blood turning red" {
  set_time_limit(20m)
  tab = open_lungs()

  // With no breath, the sac's wall stays ten units from the middle of the lens.
  tab.click("Hold")
  watch(tab, 2s)
  expect hue_at(tab, 78.0, 28.0) == :cyan
  expect count_near(tab, 65.6, 28.0, :violet) >= 8 and count_near(tab, 90.4, 28.0, :red) >= 8
  expect [11.0, 11.8].sum(radius => count_under(tab, 78.0, 28.0, radius, :cyan)) >= 1
  expect [11.0, 11.8].sum(radius => count_under(tab, 78.0, 28.0, radius, :amber)) >= 1
}

test "no run of clicks and keys makes the page panic" {
  set_time_limit(20m)
  tab = open_lungs()
  for _ in 0..8 {
    tab.run_random_steps(8)
    skip(tab, 300ms)
  }

  oxygen = ledger_column(tab, "Oxygen")
  expect oxygen.added_up() == oxygen.total == 8_360_322_208_336
}

test "the picture comes back after the GPU is lost" {
  set_time_limit(20m)
  tab = open_lungs()
  watch(tab, 100ms)
  tab.lose_gpu(missing_for: 1s)
  watch(tab, 3s)
  expect hue_at(tab, 0.0, 20.0) == :cyan
}

test "a browser with no GPU is told so" {
  tab = open_tab("/")
  expect tab.is_visible("This page needs WebGPU.")
}
