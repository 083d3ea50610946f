// Helpers for page tests, which read the page's words and numbers by the names that it gives them.
import test_tabs { BrowserTab, css }
import ./acting { skip }

// What the panel shows under a name, such as "Sacs reached".
pub fn readout(tab: BrowserTab, name: Str) -> Text {
  at = tab.texts(css("dt")).find_where(shown => shown == name) else panic("there's no {name}")
  tab.texts(css("dd"))[at]
}

// The number that it begins with.
pub fn amount(tab: BrowserTab, name: Str) -> F64 {
  leading_number(readout(tab, name)) else panic("{name} isn't a number")
}

pub fn expect_about(tab: BrowserTab, name: Str, expected: F64, within: F64) {
  expect (amount(tab, name) - expected).abs() <= within
}

pub fn stale_sacs(tab: BrowserTab) -> F64 { amount(tab, "Stale sacs") }

// Plays a paused page for long enough that every sac behind a pinch goes stale.
pub fn stale_after_playing(tab: BrowserTab) -> F64 {
  tab.click("Play")
  skip(tab, 20s)
  stale_sacs(tab)
}

// All five of a breath's figures, as they're printed.
pub fn breath_figures(tab: BrowserTab) -> List<Text> { tab.texts(css(".breath dd")) }

// The same, before there's a breath to report.
pub fn no_breath(liters: Str = "–") -> List<Text> {
  ["– mL", "– mL", "– mL", "– of 2,620", "{liters} liters a minute"]
}

// Each may be 10 mL out, but they have to add up as printed.
pub fn expect_volumes(tab: BrowserTab, came_in: F64, in_tubes: F64, in_sacs: F64) {
  expect_about(tab, "Came in with this breath", came_in, within: 10.0)
  expect_about(tab, "Stayed in the tubes", in_tubes, within: 10.0)
  expect_about(tab, "Reached the sacs", in_sacs, within: 10.0)
  expect amount(tab, "Came in with this breath")
    == amount(tab, "Stayed in the tubes") + amount(tab, "Reached the sacs")
}

// The words above the controls.
pub fn story(tab: BrowserTab) -> Text { tab.texts(css(".story")).join("") }

// The words under the diaphragm's handle, which are the only bold ones that stand alone.
pub fn handle_words(tab: BrowserTab) -> Text { tab.texts(css(".labels b:only-child")).join("") }

// How many cells from the room each close-up is.
pub fn closeup_distances(tab: BrowserTab) -> List<F64> {
  tab.texts(css(".labels b:has(+ .oxygen)"))
    .filter_map(text => text.strip_suffix(" cells from the room")?.to_float())
}

pub fn is_all_open(tab: BrowserTab) -> Bool { tab.is_disabled("Let all go") }

// One gas's column of the ledger, in nanoliters.
pub data Column { room: Int, airway: Int, blood: Int, body: Int, burned: Int, total: Int }

pub fn ledger_column(tab: BrowserTab, heading: Str) -> Column {
  at = tab.texts(css(".ledger th")).find_where(shown => shown == heading) else panic("no {heading}")
  counts = tab.texts(css(".ledger td:nth-child({at + 1})"))
    .filter_map(text => text.replace(",", "").replace(".", "").replace("−", "-").to_int())
  [room, airway, blood, body, burned, total] = counts else panic("there should be six counts")
  Column { room, airway, blood, body, burned, total }
}

pub fn Column.added_up(self) -> Int { @room + @airway + @blood + @body + @burned }

// A kept breath's lines. `manner` has two for a whole breath, which are its rate and its depth.
pub data KeptRow {
  manner: List<Text>,
  activity: Text,
  pinches: Text,
  volumes: Text,
  sacs_reached: Text,
  flow: Text,
  stale_and_blood: Text,
}

pub fn kept_rows(tab: BrowserTab) -> List<KeptRow> {
  List.filled_by(tab.count(css(".kept .breath-bar")), row => {
    manner = tab.texts(in_kept_row(row, "td:first-child b"))
    [activity, pinches, volumes, sacs_reached, flow, stale_and_blood] =
      tab.texts(in_kept_row(row, "p"))[manner.size..] else panic("a line is missing or extra")
    KeptRow { manner, activity, pinches, volumes, sacs_reached, flow, stale_and_blood }
  })
}

pub fn in_kept_row(row: Int, selector: Str) -> Text {
  css(".kept tr:nth-child({row + 1} of :has(.breath-bar)) {selector}")
}

// The number that each of these elements begins with.
pub fn numbers(tab: BrowserTab, target: Str) -> List<F64> {
  tab.texts(target).filter_map(text => leading_number(text))
}

pub fn leading_number(text: Str) -> F64? {
  text.replace(",", "").replace("%", "").cut(' ').0.to_float()
}
