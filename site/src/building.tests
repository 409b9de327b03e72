// The page's date. Its timer stands still while the device sleeps, so on waking the date has
// changed since the last tick. These tests get there by opening the page ten seconds before
// midnight.
import clock { FakeClock }
import test_tabs { css, wait }
import time
import ./helpers { cells, open_with, shown_day, steady_logbook }
import ./rules/fixtures { bag, filter_fitted, handler_logbook, on, supply }
import ./rules/logbook { Logbook }

// This is 23:59:50 on March 1, 2027.
with test_tabs, Clock = FakeClock { ms: 1_803_945_590_000 }

fn wake_next_day() { wait(20s) }

test "a round that's begun just after waking is of that day" {
  tab = open_with(steady_logbook(), "/round")
  expect shown_day(tab) == "2027-03-01"
  wake_next_day()
  tab.click("Fan stopped at Supply")
  tab.click("Save the round")
  tab.click("Supply")
  expect cells(tab, 1)[0] == "Mar 2, 2027"
}

test "whatever is entered just after waking is offered that day, by mouse or by keyboard" {
  (address, control) = each(
    ("/", "Add a bank"),
    ("/banks/2", "Add a reading"),
    ("/banks/2", "Log a change"),
    ("/round", "Fan stopped at Supply"),
  )
  tab = open_with(steady_logbook(), address)
  tab.focus(control)
  wake_next_day()
  if each(false, true) { tab.click(control) } else { tab.press("space") }
  expect tab.value(css("[type=date]")) == "2027-03-02"
}

test "a shutdown that's logged just after waking is offered that day" {
  tab = open_with(handler_logbook(), "/banks/4")
  wake_next_day()
  tab.click("Log a shutdown")
  expect tab.value("Day") == "2027-03-02"
}

// These bags reach their maximum age on March 1.
test "a tab that's looked at again shows at once what has become overdue" {
  var due = Logbook()
  _ = due.add_bank(supply, filter_fitted(on("2026-03-02"), type_id: due.add_type(bag)))
  tab = open_with(due, "/")
  expect tab.is_visible("0 overdue")
  tab.hide()
  wake_next_day()
  tab.show()
  expect tab.is_visible("1 overdue")
}

test "a device whose clock has gone back to 1970 is told so" with Clock = FakeClock { ms: 0 } {
  expect open_with(steady_logbook(), "/").is_visible("Check this device's date")
}

test "every screen works on a day that a log can hold, and on any other asks for the right date" {
  set_time_limit(120s)
  (moment, is_in_range) = each(
    ("1989-12-31T23:00:00Z", false),
    ("2200-01-01T00:00:00Z", false),
    ("1990-01-01T00:00:00Z", true),
    ("2199-12-31T23:00:00Z", true),
  )
  with Clock = FakeClock { ms: time.parse(moment)?.ms() else panic("that's a moment") } {
    tab = open_with(steady_logbook(), "/")
    for address in ["/", "/banks/2", "/round", "/calendar", "/compare", "/setup"] {
      tab.visit(address)
      expect tab.count(css("h1")) == 1
      expect tab.is_visible("Check this device's date") != is_in_range
    }
  }
}
