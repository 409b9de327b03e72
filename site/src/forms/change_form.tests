import test_tabs { css, open_tab }
import ../helpers { cells, open_with, reading_counts, save_form, steady_logbook }
import ../rules/fixtures { add_readings, bag, log_change, on, reading, today }
import ../rules/plant { FilterType }

with test_tabs

test "a change starts a new life, and the old one can still be seen" {
  var logbook = steady_logbook()
  _ = logbook.add_type(FilterType { ..bag, name: "V-bank" })
  tab = open_with(logbook, "/banks/2")
  tab.click("Log a change")
  save_form(tab, [("Filter type", "V-bank")])
  expect cells(tab, 2, table: "Filters") == ["V-bank", "Bag"]
  expect cells(tab, 3, table: "Filters") == ["0 days", "10 weeks"]
  expect cells(tab, 5, table: "Filters") == ["", "113 Pa"]
  expect tab.is_visible("Change Feb 28, 2028")
  tab.click("Show the curve from Dec 21, 2026")
  expect tab.count(css("dialog .converted")) == 6
}

test "a change that's logged twice, or ahead of time, is refused" {
  tab = open_with(steady_logbook(), "/banks/2")
  for _ in 0..2 {
    tab.click("Log a change")
    tab.click("Save")
  }

  expect tab.is_visible("Another filter was fitted on that day.")
  save_form(tab, [("Fitted on", "2027-03-02")])
  expect tab.is_visible("That day hasn't come yet.")
  tab.click("Cancel")
  expect reading_counts(tab) == ["0", "7"]
}

test "the engineer says which filter a reading on the day of a change is of" {
  var logbook = steady_logbook()
  add_readings(edit logbook, [reading(today, 51)])
  tab = open_with(logbook, "/banks/2")
  tab.click("Log a change")
  tab.click("The old filter keeps that day's 51.0 Pa")
  tab.click("Save")
  expect reading_counts(tab) == ["1", "7"]
  tab.click("Edit the reading of Mar 1")
  tab.click("Taken before that day's change")
  tab.click("Save")
  expect reading_counts(tab) == ["0", "8"]
}

test "readings follow a change that's moved or deleted" {
  var logbook = steady_logbook()
  log_change(edit logbook, today)
  tab = open_with(logbook, "/banks/2")
  tab.click("Edit the change of Mar 1")
  save_form(tab, [("Fitted on", "2027-02-15")])
  expect reading_counts(tab) == ["1", "6"]
  expect cells(tab, 5)[..2] == ["Bag of Feb 15", "Bag of Dec 21, 2026"]
  tab.click("Edit the change of Feb 15")
  tab.click("Delete")
  expect reading_counts(tab) == ["7"]
  tab.click("Edit the change of Dec 21, 2026")
  tab.click("Delete")
  expect tab.is_visible("A bank has to keep at least one filter.")
}

test "the engineer also says so when a change is moved to a reading's day" {
  var logbook = steady_logbook()
  log_change(edit logbook, today)
  tab = open_with(logbook, "/banks/2")
  tab.click("Edit the change of Mar 1")
  tab.type("Fitted on", "2027-02-15")
  tab.click("The old filter keeps that day's 106.4 Pa")
  tab.click("Save")
  expect reading_counts(tab) == ["2", "5"]
}

test "a reading that's moved off the day of a change is no longer from before one" {
  var logbook = steady_logbook()
  log_change(edit logbook, on("2027-02-22"))
  tab = open_with(logbook, "/banks/2")
  tab.click("Edit the reading of Feb 22")
  save_form(tab, [(css("[type=date]"), "2026-12-21")])
  expect cells(tab, 1)[5..] == ["Dec 21, 2026", "Dec 21, 2026"]
    and reading_counts(tab) == ["0", "7"]
}

test "a change that another tab has moved is neither corrected nor deleted" {
  var logbook = steady_logbook()
  log_change(edit logbook, today)
  tab = open_with(logbook, "/banks/2")
  other = open_tab("/banks/2")
  tab.click("Edit the change of Mar 1")
  other.click("Edit the change of Mar 1")
  save_form(other, [("Fitted on", "2027-02-10")])
  tab.click(each("Save", "Delete"))
  expect tab.is_visible("That has since been changed or removed.")
  expect reading_counts(other) == ["2", "5"]
}
