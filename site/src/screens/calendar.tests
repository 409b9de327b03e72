import test_tabs { BrowserTab, css }
import ../helpers { event_lines, open_with, steady_logbook }
import ../rules/fixtures {
  bag, filter_fitted, logbook_with, on, reading, supply, today, with_closed,
}
import ../rules/logbook { Logbook }
import ../rules/plant { Housing }

with test_tabs

// "Attic, east" has five cells, which reached their maximum age on February 23. It has no curve, so
// its next filter is due 364 days from today.
fn open_calendar() -> BrowserTab {
  var logbook = steady_logbook()
  attic = Housing { ..supply, name: "Attic, east", cells: 5 }
  _ = logbook.add_bank(attic, filter_fitted(on("2026-02-24")))
  open_with(logbook, "/calendar")
}

test "each month has its changes and their price, and later ones follow every 141 days" {
  tab = open_calendar()
  expect tab.is_visible("5 changes in twelve months, for €740 in filters and labor.")
  expect tab.texts(css(".month:has(a) h2"))
    == ["March 2027", "May 2027", "September 2027", "February 2028"]
  expect tab.texts(css(".price")) == ["€220", "€100", "€100", "€320"]
  expect tab.texts(css(".month a")) == [
    "Attic, east Was due Feb 23 5 × Bag",
    "Supply May 10 – May 16 2 × Bag",
    "Supply About Sep 29",
    "Supply About Feb 17",
    "Attic, east About Feb 28",
  ]
}

// May 11 is 2.34 months along, and July 8 is 4.24.
test "the timeline marks each change, and the time left until its limit" {
  tab = open_calendar()
  expect tab.count(css(".track:last-child .change")) == 3
  expect tab.attribute(css(".track:last-child .first"), "style")?.contains("19.49%") == true
  expect tab.attribute(css(".track:last-child .leeway"), "style")?.contains("15.86%") == true
}

test "an empty calendar says what to do" {
  expect open_with(Logbook(), "/calendar").is_visible("Add a bank, and its changes show here.")
}

test "the calendar file has an event for each suggested change" {
  tab = open_calendar()
  expect event_lines(tab, with_titles: true) == [
    "DTSTART;VALUE=DATE:20270222",
    "DTEND;VALUE=DATE:20270302",
    `SUMMARY:Overdue filter change: Attic\, east`,
    "DTSTART;VALUE=DATE:20270510",
    "DTEND;VALUE=DATE:20270517",
    "SUMMARY:Filter change: Supply",
  ]
}

// These bags reach their maximum age on Wednesday, March 10.
test "a week that a limit cuts short ends there, on the page and in the file" {
  var logbook = Logbook()
  _ = logbook.add_bank(supply, filter_fitted(on("2026-03-11"), type_id: logbook.add_type(bag)))
  tab = open_with(logbook, "/calendar")
  expect tab.texts(css(".month a")) == ["Supply Mar 8 – Mar 10 2 × Bag"]
  expect event_lines(tab) == ["DTSTART;VALUE=DATE:20270308", "DTEND;VALUE=DATE:20270311"]
}

test "no later changes are budgeted for filters that wouldn't last a week" {
  tab = open_with(logbook_with([reading(3, 300), reading(9, 301)]), "/calendar")
  expect tab.texts(css(".month a")) == ["Supply Was due Jan 5, 2026 2 × Bag"]
}

// March 15 begins 14/31 of a month along. The year's last week has only February 28 and 29.
test "the timeline shades each closed week of its twelve months, from Monday to Sunday" {
  (number, left, width) = each(
    (on("2027-03-17"), "3.76%", "1.89%"),
    (today, "0%", "1.88%"),
    (on("2028-02-28"), "99.43%", "0.57%"),
  )
  tab = open_with(
    with_closed(steady_logbook(), [on("2027-02-22"), number, on("2028-03-06")]),
    "/calendar",
  )
  expect tab.count(css(".track .closed")) == 1 and tab.is_visible("Closed week")
  style = tab.attribute(css(".closed"), "style") else ""
  expect style.contains("left: {left}") and style.contains("width: {width}")
}

test "with no closed week in its twelve months, the timeline has no shade and no key for one" {
  tab = open_with(with_closed(steady_logbook(), [on("2027-02-22"), on("2028-03-06")]), "/calendar")
  expect tab.count(css(".closed, .key-closed")) == 0
}
