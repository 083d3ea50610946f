// The panel's readouts, its words and its key. clearing.tests has the button that's among them.
import test_tabs { css, open_tab }
import ./helpers/acting { open_lungs, open_paused, skip }
import ./helpers/reading { amount, ledger_column, numbers, readout, stale_sacs, story }

with test_tabs

test "the readouts and the words tell of the stale tips too" {
  set_time_limit(20m)
  tab = open_lungs()
  expect readout(tab, "Stale sacs") == "0 of 2,620"
  expect readout(tab, "Oxygen in the blood") == "97% full"
  expect tab.texts(css(".labels span"))[..2] == ["14.0% oxygen", "6.0% carbon dioxide"]

  tab.click("Quick, shallow")
  skip(tab, 21s)
  expect story(tab).contains("turns back before it reaches the far tips")
  expect 500.0 < stale_sacs(tab) < 1500.0 and 90.0 < amount(tab, "Oxygen in the blood") < 95.0
  (oxygen, carbon_dioxide) =
    (numbers(tab, css(".labels .oxygen")), numbers(tab, css(".labels .carbon-dioxide")))
  expect oxygen[0] > 13.0 and oxygen[1] < 9.0 and carbon_dioxide[0] < carbon_dioxide[1]
  expect tab.bounding_box(css(".bands :first-child")).height
    > tab.bounding_box(css(".bands :last-child")).height * 1.5

  // The last label is centered under the lower lens, which ends 515 pixels down.
  label = tab.bounding_box(css(".labels p:last-child"))
  expect (label.x + label.width / 2.0 - 1050.0).abs() < 1.0 and 515.0 < label.y < 525.0
}

test "a runner's warning stays up through the next breath" {
  set_time_limit(20m)
  tab = open_lungs()
  tab.click("Running")
  skip(tab, 8s)
  for _ in 0..16 {
    expect story(tab).contains("would be gasping")
    skip(tab, 125ms)
  }
}

test "the ledger's lines change, and still add up to the same totals" {
  set_time_limit(20m)
  tab = open_lungs()
  expect tab.texts(css(".ledger th")) == ["In mL", "Oxygen", "Carbon dioxide"]
  expect tab.texts(css(".ledger td:nth-child(1)"))
    == ["Room", "Airway", "Blood", "Body", "Burned", "Total"]
  (oxygen, carbon_dioxide) = (ledger_column(tab, "Oxygen"), ledger_column(tab, "Carbon dioxide"))
  expect oxygen.room == 8_360_000_000_000 and carbon_dioxide.room == 16_000_000_000

  // The airway starts with 997.1024 mL of used air. For each of the 2,620 sacs, the blood has six
  // bright loads and five spent ones, and the body has one and a half spent ones.
  expect oxygen.airway == 139_594_336 and carbon_dioxide.airway == 59_826_144
  expect oxygen.blood == 162_964_000 and carbon_dioxide.blood == 228_988_000
  expect oxygen.body == 19_650_000 and carbon_dioxide.body == 33_798_000
  expect oxygen.burned == 0 and carbon_dioxide.burned == 0

  // A runner burns 21 mL a second.
  tab.click("Running")
  skip(tab, 5s)
  (used, made) = (ledger_column(tab, "Oxygen"), ledger_column(tab, "Carbon dioxide"))
  expect used.room < oxygen.room and made.room > carbon_dioxide.room
  expect 100_000_000 < used.burned <= 106_000_000 and made.burned == -used.burned
  expect used.added_up() == used.total == oxygen.total
  expect made.added_up() == made.total == carbon_dioxide.total
}

test "a key explains the colors, and what stale means" {
  key = open_tab("/").texts(css(".key li"))
  expect key.size == 5 and key.has("Carbon dioxide, and stale air: under 10% oxygen")
}

test "the words above the controls change at depths of 10, 350 and 800 mL" {
  set_time_limit(20m)
  tab = open_paused()
  for (depth, opening) in [
    (0, "Hardly any air moves"),
    (10, "The tubes hold about 150 mL"),
    (340, "The tubes hold about 150 mL"),
    (350, "Fresh air has to fill the tubes"),
    (790, "Fresh air has to fill the tubes"),
    (800, "A deep breath"),
  ] {
    tab.type("Depth", "{depth}")
    skip(tab, 200ms)
    expect story(tab).starts_with(opening)
  }
}
