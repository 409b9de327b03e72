import test_tabs { BrowserTab, wait }
import ../helpers { cells, checks, holdup, open_with, shown_day, steady_logbook, type_line }
import ../rules/fixtures { filter_fitted, on, supply, two_banks }
import ../rules/plant { Housing }

with test_tabs

// "Attic" has no readings.
fn open_with_attic() -> BrowserTab {
  var logbook = steady_logbook()
  _ = logbook.add_bank(Housing { ..supply, name: "Attic" }, filter_fitted(on("2027-02-22")))
  open_with(logbook, "/round")
}

test "each line is converted and compared with the curve as it's typed" {
  tab = open_with_attic()
  for (pressure, flow, check) in [
    ("30,1", "1 800", "120 Pa As expected"),
    ("150", "3600", "150 Pa Higher than expected"),
    ("90", "3600", "90 Pa Lower than expected"),
    ("62.5", "1800", "250 Pa At the limit"),
    ("3", "500", "Fan too slow, so not in the curve"),
    ("300", "500", "At the limit, with little air"),
    ("1,200", "3600", "Needs a pressure, such as 85.5"),
    ("120", "3.600", "Needs an airflow, such as 12000"),
  ] {
    type_line(tab, "Supply", pressure, flow)
    expect checks(tab) == [check, "–"]
  }
}

test "a line with no pressure or no airflow says why it's left out of the curve" {
  tab = open_with(two_banks(), "/round")
  type_line(tab, "Pre", "0", "20000")
  expect checks(tab)[0] == "No pressure, so not in the curve"
  type_line(tab, "Pre", "0", "0")
  expect checks(tab)[0] == "Fan stopped, so not in the curve"
}

test "a round gives each bank its own reading, once" {
  tab = open_with_attic()
  type_line(tab, "Supply", "400", "3600")
  tab.click("Fan stopped at Supply")
  type_line(tab, "Attic", "15", "1800")
  tab.double_click("Save the round")
  expect tab.is_visible("2 readings saved")
  tab.visit("/banks/2")
  expect cells(tab, 4)[..2] == ["Fan stopped", "113 Pa"]
  tab.visit("/banks/3")
  expect cells(tab, 4) == ["60 Pa"]
  tab.click("Round")
  expect holdup(tab) == "0 of 2 read"
}

test "a half-filled line or a wrong day stops the round from being saved" {
  tab = open_with_attic()
  type_line(tab, "Supply", "120", "3600")
  type_line(tab, "Attic", "60", "")
  expect holdup(tab) == "Finish or clear the line for Attic."
  type_line(tab, "Attic", "60", "3600")
  for (chosen, message) in [
    ("2027-03-02", "Choose a day from 1990 to today."),
    ("2027-02-21", "No filter had been fitted by then"),
  ] {
    tab.type("Day of the round", chosen)
    tab.press("tab")
    expect tab.is_visible(message) and tab.is_disabled("Save the round")
  }
}

test "a round that's interrupted keeps its entries and its day" {
  tab = open_with_attic()
  type_line(tab, "Attic", "60", "3600")
  wait(20h)
  tab.reload()
  tab.click("Save the round")
  tab.click("Attic")
  expect cells(tab, 1) == ["Mar 1, 2027"]
  tab.click("Round")
  expect shown_day(tab) == "2027-03-02"
}

test "undoing a round puts its entries back on the sheet" {
  tab = open_with_attic()
  type_line(tab, "Attic", "60", "3600")
  tab.click("Save the round")
  tab.click("Undo")
  tab.click("Attic")
  expect tab.is_visible("There are no readings yet.")
  tab.click("Round")
  expect checks(tab) == ["–", "60 Pa Noted"]
}
