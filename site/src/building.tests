// The page's date. Its timer stands still while the device sleeps, so on waking the date has
// changed since the last tick. These tests get there by opening the page ten seconds before
// midnight.
import clock { FakeClock }
import test_tabs { css, wait }
import ./helpers { cells, open_with, steady_logbook }

// This is 23:59:50 on March 1, 2027.
with test_tabs, Clock = FakeClock { ms: 1_803_945_590_000 }

fn wake_next_day() { wait(20s) }

test "a round that's begun just after waking is of that day" {
  tab = open_with(steady_logbook(), "/round")
  expect tab.value("Day of the round") == "2027-03-01"
  wake_next_day()
  tab.click("Fan stopped at Supply")
  tab.click("Save the round")
  tab.click("Supply")
  expect cells(tab, 1)[0] == "Mar 2, 2027"
}
