import test_tabs { open_tab }
import ../helpers { close_week, closed_weeks_in, open_with, steady_logbook }

with test_tabs

test "a date closes its week, and the weeks are listed by date, even after a reload" {
  tab = open_with(steady_logbook(), "/setup")
  for date in ["2027-12-31", "2027-03-17", "2027-03-14", "2027-04-05"] { close_week(tab, date) }

  tab.reload()
  expect closed_weeks_in(tab)
    == ["Mar 8 – Mar 14", "Mar 15 – Mar 21", "Apr 5 – Apr 11", "Dec 27 – Jan 2, 2028"]
}

test "the example has no closed week" { expect open_tab("/setup").is_visible("No week is closed.") }

test "any date from 1990 to 2199 can be picked, and no other" {
  tab = open_with(steady_logbook(), "/setup")
  for date in ["1989-12-31", "2200-01-01"] {
    close_week(tab, date)
    expect tab.is_visible("Enter a date between 1990 and 2199.")
  }

  close_week(tab, "")
  expect tab.is_visible("No week is closed.")
  for date in ["2199-12-31", "1990-01-01"] { close_week(tab, date) }

  expect closed_weeks_in(tab) == ["Jan 1 – Jan 7, 1990", "Dec 30 – Jan 5, 2200"]
}

test "closing a week twice is refused, in one tab or two" {
  tab = open_with(steady_logbook(), "/setup")
  other = if each(false, true) { open_tab("/setup") } else { tab }
  close_week(tab, "2027-03-17")
  close_week(other, "2027-03-21")
  expect other.is_visible("That week is already closed.")
  expect closed_weeks_in(other) == ["Mar 15 – Mar 21"]
  tab.click("Reopen Mar 15 – Mar 21")
  expect not other.is_visible("That week is already closed.")
}

test "closing and reopening can be undone" {
  tab = open_with(steady_logbook(), "/setup")
  for date in ["2027-03-17", "2027-04-05", "2027-05-03"] { close_week(tab, date) }

  tab.click("Undo")
  expect closed_weeks_in(tab) == ["Mar 15 – Mar 21", "Apr 5 – Apr 11"]
  tab.click("Reopen Mar 15 – Mar 21")
  expect closed_weeks_in(tab) == ["Apr 5 – Apr 11"]
  tab.click("Undo")
  expect closed_weeks_in(tab) == ["Mar 15 – Mar 21", "Apr 5 – Apr 11"]
}

test "Undo never reopens a week that another tab has since closed" {
  tab = open_with(steady_logbook(), "/setup")
  close_week(tab, "2027-03-17")
  close_week(open_tab("/setup"), "2027-04-05")
  tab.click("Undo")
  expect closed_weeks_in(tab) == ["Mar 15 – Mar 21", "Apr 5 – Apr 11"]
}
