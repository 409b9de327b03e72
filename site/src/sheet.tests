// The round that's being walked keeps its day and its entries. The clock starts just before
// midnight.
import clock { FakeClock }
import test_tabs { BrowserTab, wait }
import ./helpers { open_with, steady_logbook }

// This is 23:59:50 on March 1, 2027.
with test_tabs, Clock = FakeClock { ms: 1_803_945_590_000 }

fn shown_day(tab: BrowserTab) -> Text { tab.value("Day of the round") }

test "typing a round's only entry again doesn't move it to another day" {
  tab = open_with(steady_logbook(), "/round")
  tab.type("Pressure drop at Supply", "12")
  wait(2m)
  for text in ["", "120"] { tab.type("Pressure drop at Supply", text) }

  expect shown_day(tab) == "2027-03-01"
}

test "a day that was chosen for an empty sheet isn't given to a later day's round" {
  tab = open_with(steady_logbook(), "/round")
  tab.type("Day of the round", "2027-02-26")
  tab.press("tab")
  expect shown_day(tab) == "2027-02-26"
  wait(2m)
  expect shown_day(tab) == "2027-03-02"
}
