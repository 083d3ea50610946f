// The panel's buttons and sliders.
import test_tabs { css, open_tab }
import ./helpers/reading { is_all_open }

with test_tabs

test "the buttons and the sliders set the same rhythm" {
  tab = open_tab("/")
  tab.click("Slow, deep")
  expect tab.texts(css(".slider span")) == ["8 a minute", "1,000 mL"]
  expect tab.texts(css("[aria-pressed=true]")) == ["Slow, deep", "Sitting"]

  tab.type("Rate", "30")
  tab.type("Depth", "1200")
  tab.click("Running")
  expect tab.is_visible("Rhythm set to 36.0 liters a minute")
  expect tab.texts(css("[aria-pressed=true]")) == ["Running"]
}

test "a button pinches a branch too" {
  tab = open_tab("/")
  expect is_all_open(tab)
  tab.click("Pinch a branch")
  tab.click("Pinch a branch")
  tab.click("Let all go")
  expect is_all_open(tab)
}
