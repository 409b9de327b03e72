import test_tabs { BrowserTab, css, open_tab }
import ../helpers { cells, edit_row, open_with, save_form, steady_logbook }
import ../rules/fixtures { add_readings, log_change, on, reading, today }
import ../rules/readings { Pascals }

with test_tabs

const as_saved: List<Text> = ["113 Pa", "106 Pa", "92 Pa", "78 Pa", "Fan stopped", "64 Pa", "50 Pa"]

fn add(tab: BrowserTab, pressure: Str, flow: Str, day: Str = "2027-03-01") {
  tab.click("Add a reading")
  expect tab.value(css("[type=date]")) == "2027-03-01"
  save_form(tab, [
    ("Pressure drop (Pa)", pressure),
    ("Airflow (m³/h)", flow),
    (css("[type=date]"), day),
  ])
}

test "a new reading is listed at the common flow, and outlasts a reload" {
  tab = open_with(steady_logbook(), "/banks/2")
  add(tab, "30.1", "1800")
  tab.reload()
  expect cells(tab, 4) == ["120 Pa"] + as_saved
  expect [1, 2, 3].map(column => cells(tab, column)[0]) == ["Mar 1, 2027", "30.1", "1,800 m³/h"]
}

test "a reading with the fan stopped is kept, and doesn't move the suggestion" {
  tab = open_with(steady_logbook(), "/banks/2")
  add(tab, "400", "0")
  expect cells(tab, 4)[0] == "Fan stopped" and tab.is_visible("Change May 10 – May 16")
}

test "a mistake is explained, and nothing is saved" {
  (pressure, day, message) = each(
    ("120", "2027-03-02", "That day hasn't come yet."),
    ("120", "2026-12-20", "No filter had been fitted by that day."),
    ("120", "1027-03-01", "Enter a date between 1990 and 2199."),
    ("-5", "2027-03-01", "Enter a pressure from 0 to 5000 Pa."),
  )
  tab = open_with(steady_logbook(), "/banks/2")
  add(tab, pressure, "3600", day: day)
  expect tab.is_visible(message)
  tab.click("Cancel")
  expect cells(tab, 4) == as_saved
}

test "a wild reading calls for a change until it's set aside" {
  tab = open_with(steady_logbook(), "/banks/2")
  add(tab, "1200", "3600", day: "2027-02-26")
  expect tab.is_visible("Change now")
  tab.click("Edit the reading of Feb 26")
  tab.click("Set it aside, as not to be trusted")
  tab.click("Save")
  expect cells(tab, 4) == ["Set aside"] + as_saved and tab.is_visible("Change May 10 – May 16")
}

test "a deleted reading comes back with Undo" {
  tab = open_with(steady_logbook(), "/banks/2")
  tab.click("Edit the reading of Feb 22")
  tab.click("Delete")
  expect cells(tab, 4) == as_saved[1..]
  tab.click("Undo")
  expect cells(tab, 4) == as_saved
}

test "two tabs both keep their readings, and Undo doesn't erase the other's" {
  tab = open_with(steady_logbook(), "/banks/2")
  other = open_tab("/banks/2")
  other.click("Add a reading")
  add(tab, "119", "3600")
  save_form(other, [("Pressure drop (Pa)", "121"), ("Airflow (m³/h)", "3600")])
  tab.click("Undo")
  expect tab.is_visible("That can't be undone, since the log has changed again.")
  expect cells(tab, 4) == ["121 Pa", "119 Pa"] + as_saved
}

test "correcting or deleting a row changes just that row, however many are like it" {
  set_time_limit(120s)
  pressures: List<Pascals> = [120, each(120, 121), each(120, 121), each(120, 121)]
  var logbook = steady_logbook()
  add_readings(edit logbook, pressures.map(it => reading(today, it)))
  tab = open_with(logbook, "/banks/2")
  before = cells(tab, 4)
  for row in 0..pressures.size {
    edit_row(tab, row + 1)
    save_form(tab, [("Pressure drop (Pa)", "125")])
    expect cells(tab, 4) == before[..row] + ["125 Pa"] + before[row + 1..]
    tab.click("Undo")
    edit_row(tab, row + 1)
    tab.click("Delete")
    expect cells(tab, 4) == before[..row] + before[row + 1..] + ["50 Pa"]  // That was on page 2.
    tab.click("Undo")
  }
}

test "a row that another tab has deleted isn't mistaken for one like it" {
  var logbook = steady_logbook()
  add_readings(edit logbook, [reading(today, 120), reading(today, 121), reading(today, 120)])
  tab = open_with(logbook, "/banks/2")
  other = open_tab("/banks/2")
  edit_row(tab, 3)
  edit_row(other, 3)
  other.click("Delete")
  if each(false, true) {
    tab.click("Delete")
  } else {
    save_form(tab, [("Pressure drop (Pa)", "125")])
  }

  expect cells(other, 4) == ["120 Pa", "121 Pa"] + as_saved
  expect tab.is_visible("That has since been changed or removed.")
}

test "nor is it once the other tab has logged that reading again" {
  var logbook = steady_logbook()
  add_readings(edit logbook, [reading(today, 120), reading(today, 121), reading(today, 120)])
  tab = open_with(logbook, "/banks/2")
  other = open_tab("/banks/2")
  edit_row(tab, 3)
  edit_row(other, 3)
  other.click("Delete")
  add(other, "120", "3600")
  tab.click("Delete")
  expect cells(other, 4) == ["120 Pa", "120 Pa", "121 Pa"] + as_saved
  expect tab.is_visible("That has since been changed or removed.")
}

test "a row of an earlier filter is edited, and not the same row of the one in service" {
  var logbook = steady_logbook()
  log_change(edit logbook, on("2027-02-09"))
  tab = open_with(logbook, "/banks/2")
  tab.click("Edit the reading of Jan 4")
  save_form(tab, [("Pressure drop (Pa)", "17")])
  tab.click("Edit the reading of Dec 21, 2026")
  tab.click("Delete")
  expect cells(tab, 4) == as_saved[..5] + ["68 Pa"]
}
