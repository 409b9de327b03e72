import test_tabs { css, wait }
import ../helpers { open_with, stats, steady_logbook }
import ../rules/fixtures { filter_fitted, on, supply }
import ../rules/logbook { Logbook }
import ../rules/plant { Housing }

with test_tabs

// Neither of the other banks has been read, so each is due 364 days after it was fitted.
fn three_banks() -> Logbook {
  var logbook = steady_logbook()
  _ = logbook.add_bank(Housing { ..supply, name: "Attic" }, filter_fitted(on("2026-03-11")))
  _ = logbook.add_bank(Housing { ..supply, name: "Cellar" }, filter_fitted(on("2026-03-02")))
  logbook
}

test "banks are listed by their next change, with the reason for it" {
  tab = open_with(three_banks(), "/")
  expect tab.texts(css(".bank h2")) == ["Cellar", "Attic", "Supply"]
  expect tab.texts(css(".bank .badge")) == ["This week", "In 1 week", "In 10 weeks"]
  expect tab.texts(css(".advice strong"))
    == ["Change by Mar 1", "Change Mar 8 – Mar 10", "Change May 10 – May 16"]
  expect tab.texts(css(".advice small")) == ["Maximum age", "Maximum age", "Lowest cost"]
  expect tab.texts(css(".pressure strong")) == ["120 Pa"]
}

// At 141 days a year costs 441.29 + 258.87, and at 199 days it costs 547.14 + 183.42.
test "the totals count the banks that have a curve, and say so" {
  tab = open_with(three_banks(), "/")
  expect stats(tab) == ["1", "1", "€700", "€30"]
  expect tab.is_visible("for 1 of 3 banks so far")
}

test "a sparkline is filled up to today, and marks the change" {
  tab = open_with(steady_logbook(), "/")
  expect tab.attribute(css(".so-far"), "points")?.ends_with(" 35.18,58.12") == true
  expect tab.attribute(css("line.change"), "x1") == "70.85"
}

test "a tab that's left open overnight shows what has become overdue" {
  tab = open_with(three_banks(), "/")
  expect tab.is_visible("0 overdue")
  wait(16h)
  expect tab.is_visible("1 overdue") and tab.is_visible("Change now")
  expect stats(tab)[0] == "1"
}

test "an empty log says what a bank is" {
  expect open_with(Logbook(), "/").is_visible("No banks yet")
}
