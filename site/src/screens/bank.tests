import test_tabs { BrowserTab, css }
import ../helpers { open_with, stats, steady_logbook }
import ../rules/fixtures {
  Service, add_readings, bag, final_id, log_change, on, pre_id, read_every, read_twice, reading,
  today, two_banks,
}
import ../rules/plant { FilterType }
import ../rules/readings { Pascals, Tenths }

with test_tabs

fn advice_and_reason(tab: BrowserTab) -> List<Text> { tab.texts(css(".verdict h2, .why")) }

test "a bank's card leads to its suggestion and the figures behind it" {
  tab = open_with(steady_logbook(), "/")
  tab.click("Supply")
  expect tab.texts(css(".week-number, .verdict h2")) == ["Week 19", "Change May 10 – May 16"]
  expect tab.has_text(css(".why"), "its last day under the pressure limit is Jul 8.")
  expect stats(tab) == ["120 Pa", "10 weeks", "20 weeks", "€700"]
  expect tab.is_visible("€731 if run to its limit") and tab.is_visible("2.6 changes a year")
  expect tab.is_visible("Fitted to 6 of 7 readings, with a scatter of 0%.")
}

// The chart is 208 days wide, and 280 Pa high.
test "the chart has each reading as it was read and as it's converted, and the suggested week" {
  tab = open_with(steady_logbook(), "/banks/2")
  expect tab.count(css(".converted")) == 6 and tab.count(css(".left-out")) == 1
  expect tab.attribute(css(`.as-read[cx="6.73%"]`), "cy") == "94.25%"
  expect tab.attribute(css(`.converted[cx="6.73%"]`), "cy") == "77%"
  expect tab.attribute(css("line.limit"), "y1") == "10.71%"
  expect tab.attribute(css(".today line"), "x1") == "33.65%"
  expect tab.attribute(css("rect.week"), "x") == "67.31%"
  expect tab.attribute(css(".ahead"), "points")?.ends_with(" 100,7.71") == true
}

// This chart begins on February 28 and is 382 days wide, so June 1 is 93 days along.
test "the chart marks the months and the maximum age" {
  var logbook = steady_logbook()
  type_id = logbook.add_type(FilterType { ..bag, name: "V-bank" })
  log_change(edit logbook, on("2027-02-28"), type_id: type_id)
  tab = open_with(logbook, "/banks/2")
  expect tab.attribute(css(".max-age line"), "x1") == "95.29%"
  expect tab.attribute(css(".tick", text: "Jun ’27"), "x") == "24.35%"
}

test "a reading at the limit calls for a change at once" {
  var logbook = steady_logbook()
  add_readings(edit logbook, [reading(on("2027-02-28"), 250, flow: 5200)])
  tab = open_with(logbook, "/banks/2")
  expect advice_and_reason(tab) == ["Change now", "A reading reached the pressure limit on Feb 28."]
}

test "a sudden rise isn't smoothed away" {
  var logbook = steady_logbook()
  add_readings(edit logbook, List.filled(8, reading(today, 120.4)) + [reading(today, 240)])
  tab = open_with(logbook, "/banks/2")
  expect stats(tab)[0] == "240 Pa" and tab.is_visible("This week")
  expect tab.has_text(css(".basis"), "well above the curve")
}

test "a borrowed curve is said to be one" {
  var logbook = steady_logbook()
  log_change(edit logbook, on("2027-02-28"))
  expect open_with(logbook, "/banks/2").has_text(css(".basis"), "an earlier filter of this type")
}

test "an address for a bank that has gone says so" {
  expect open_with(steady_logbook(), "/banks/99").is_visible("There's no such bank")
}

fn open_pre(service: Service) -> BrowserTab {
  open_with(two_banks(at_pre: service), "/banks/{pre_id}")
}

test "a filter that nobody has read for months is overdue, and its pressure is only said to be high" {
  tab = open_pre(read_every(28, on("2026-09-07"), [60, 90]))
  expect advice_and_reason(tab)
    == ["Change now", "By the curve, its last day under the pressure limit was Nov 9, 2026."]
  expect stats(tab)[0] == "Over 300 Pa"
}

test "a filter that's past its cheapest day is to be changed this week" {
  tab = open_pre(read_every(84, on("2026-11-09"), [60, 105]))
  expect advice_and_reason(tab) == [
    "Change by Mar 7",
    "The extra fan electricity already outweighs the price of a change. By the curve, its last day under the pressure limit is Mar 26.",
  ]
  expect stats(tab)[0] == "127 Pa" and stats(tab)[3] == "€2,106"
}

test "a filter with no readings goes by its age" {
  tab = open_pre(Service { fitted: on("2027-02-01") })
  expect advice_and_reason(tab) == [
    "Change Aug 2",
    "With no curve yet, this goes by age alone. Its last day within the maximum age is Aug 2.",
  ]
  expect tab.is_visible("A curve needs readings from two days, with the fan running.")
}

test "a filter that isn't clogging is kept to its maximum age" {
  tab = open_pre(read_twice(on("2027-02-01"), 60, 60))
  expect advice_and_reason(tab) == [
    "Change Aug 2",
    "Changing it any sooner wouldn't save money. Its last day within the maximum age is Aug 2.",
  ]
  expect tab.is_visible("This is an early estimate, until there are 4 readings over 4 weeks.")
  expect stats(tab)[3] == "€1,392"
}

test "a sudden rise raises the bank's yearly cost, but not Compare's" {
  slow_rise = List.filled_by(20, week => Pascals(Tenths.units(1000 + 20 * week)))
  logbook = two_banks(at_final: read_every(7, on("2026-10-12"), slow_rise + [240]))
  tab = open_with(logbook, "/banks/{final_id}")
  expect advice_and_reason(tab)[0] == "Change by Mar 7" and stats(tab)[3] == "€4,295"
  tab.click("Compare")
  expect tab.texts(css(".name, .cost")) == ["Bag Fitted", "€3,062"]
}
