// What the page tests share. Their clock starts on Monday, March 1, 2027, which is `today`.
import json
import test_tabs { BrowserTab, css, open_tab }
import ./rules/fixtures {
  add_readings, bag, day, filter_fitted, on, reading, six_cell_supply, supply, supply_id,
}
import ./rules/history { Filter }
import ./rules/logbook { Logbook }
import ./rules/plant { FilterType, Tariff }
import ./rules/readings { Reading }

// The bank "Supply" got its bags 70 days ago. At the common flow they began at 50.4 Pa, and have
// risen by 1 Pa a day. So they're cheapest at 141 days, which is May 11, and July 8 is their last
// day under the limit.
pub fn steady_logbook() -> Logbook {
  var logbook = Logbook()
  logbook.tariff = Tariff { kwh_price: 0.25 }
  _ = logbook.add_type(bag)
  _ = logbook.add_bank(supply, filter_fitted(on("2026-12-21")))
  add_readings(edit logbook, [
    reading(on("2026-12-21"), 50.4),
    reading(on("2027-01-04"), 16.1, flow: 1800),
    reading(on("2027-01-11"), 2, flow: 0),
    reading(on("2027-01-18"), 78.4),
    reading(on("2027-02-01"), 23.1, flow: 1800),
    reading(on("2027-02-15"), 106.4),
    reading(on("2027-02-22"), 113.4),
  ])
  logbook
}

pub fn open_with(logbook: Logbook, address: Str) -> BrowserTab {
  tab = open_tab(address)
  tab.store(:unsent, "logbook", json.encode(logbook))
  tab.reload()
  tab
}

pub fn click_all(tab: BrowserTab, targets: [Str]) {
  for target in targets { tab.click(target) }
}

// The large figures of the overview, or of a bank's screen.
pub fn stats(tab: BrowserTab) -> List<Text> { tab.texts(css(".stats dt + dd")) }

// The cells in one column of a table, counting from 1.
pub fn cells(tab: BrowserTab, column: Int, table: Str = "Readings") -> List<Text> {
  tab.texts(css("table[aria-label='{table}'] tbody tr > :nth-child({column})"))
}

// How many readings each of a bank's filters has, with the newest filter first.
pub fn reading_counts(tab: BrowserTab) -> List<Text> { cells(tab, 4, table: "Filters") }

// Types each entry into the field with its label, and presses Save.
pub fn save_form(tab: BrowserTab, entries: [(Str, Str)]) {
  for (label, text) in entries { tab.type(label, text) }

  tab.click("Save")
}

// Rows count from 1, with the newest first.
pub fn edit_row(tab: BrowserTab, row: Int) {
  tab.click(css("table[aria-label='Readings'] tbody tr:nth-child({row}) button"))
}

// "Supply" with six cells and labor of 100, at 0.22 for a kWh. Its bags have an exponent of 1.3.
pub fn six_cell_logbook(fitted: Int, readings: [Reading]) -> Logbook {
  var logbook = Logbook()
  type_id = logbook.add_type(FilterType { ..bag, exponent: 1.3 })
  _ = logbook.add_bank(six_cell_supply, Filter { fitted: day(fitted), type_id })
  add_readings(edit logbook, readings)
  logbook
}

// These two are for a tab that's at Setup.
pub fn close_week(tab: BrowserTab, date: Str) {
  tab.type("Any day of the week", date)
  tab.click("Close the week")
}

pub fn closed_weeks_in(tab: BrowserTab) -> List<Text> { cells(tab, 1, table: "Closed weeks") }

// Each card's name, suggestion and reason.
pub fn cards(tab: BrowserTab) -> List<Text> {
  tab.visit("/")
  tab.texts(css(".bank h2, .advice > *"))
    .chunks(3)
    .map(it => it.join(", ").replace(" · early estimate", ""))
}

pub const drop_warning =
  "The pressure has dropped suddenly. Check the reading, look for a torn filter, or log the change."

// The warnings of a log's only bank, on which its card and its screen have to agree.
pub fn warnings(tab: BrowserTab) -> List<Text> {
  tab.visit("/")
  on_card = tab.texts(css(".bank .alert"))
  tab.visit("/banks/{supply_id}")
  expect tab.texts(css(".alert")) == on_card
  on_card
}

// Downloads the calendar file from a tab that's at Calendar, and returns the lines with its dates.
pub fn event_lines(tab: BrowserTab, with_titles: Bool = false) -> List<Text> {
  tab.click("Download as .ics")
  tab.downloads()[0]
    .text()
    .lines()
    .filter(line => line.contains("DATE") or (with_titles and line.starts_with("SUMMARY")))
    .map(line => copy line)
}

// The rest are for a tab that's at Round.
pub fn type_line(tab: BrowserTab, bank: Str, pressure: Str, flow: Str) {
  tab.type("Pressure drop at {bank}", pressure)
  tab.type("Airflow at {bank}", flow)
}

// What each bank's line says of what has been typed.
pub fn checks(tab: BrowserTab) -> List<Text> { cells(tab, 5, table: "Round") }

// The focus then leaves the date, for the line of "Supply".
pub fn pick_day(tab: BrowserTab, date: Str) {
  tab.type("Day of the round", date)
  tab.focus("Pressure drop at Supply")
}

pub fn shown_day(tab: BrowserTab) -> Text { tab.value("Day of the round") }

// What's said beside the round's button, if that can't be pressed.
pub fn holdup(tab: BrowserTab) -> Text? {
  if tab.is_disabled("Save the round") { tab.texts(css(".progress"))[0] } else { none }
}

pub fn save_round_and_open_supply(tab: BrowserTab) {
  tab.click("Save the round")
  tab.visit("/banks/{supply_id}")
}
