// What the screens say of the banks "Pre" and "Final" when weeks are closed.
import test_tabs { BrowserTab, css, open_tab }
import ./helpers {
  cards, click_all, close_week, closed_weeks_in, event_lines, open_with, stats, type_line,
}
import ./rules/fixtures {
  Service, final_id, handler_logbook, on, overdue_pre, pre_id, pre_type_id, today, two_banks,
  with_closed,
}
import ./rules/plan { Limits }
import ./rules/plant { FilterType }

with test_tabs

// A day from each of so many weeks, beginning with this one.
fn next_weeks(count: Size) -> List<Int> { List.filled_by(count, week => today + 7 * week) }

fn verdict(tab: BrowserTab, bank_id: Int) -> List<Text> {
  tab.visit("/banks/{bank_id}")
  tab.texts(css(".why, .still-closed"))
}

// Pre's own day is March 19 and its limit April 23. Final's own day is April 12.
const pre_unmoved = "Pre, Change Mar 15 – Mar 21, Lowest cost"
const pre_moved = "Pre, Change Mar 22 – Mar 28, Closed week"
const final_unmoved = "Final, Change Apr 12 – Apr 18, Lowest cost"

test "a change moves out of a closed week, and back when that's reopened" {
  setup = open_with(two_banks(), "/setup")
  tab = open_tab("/")
  close_week(setup, "2027-03-17")
  expect closed_weeks_in(setup) == ["Mar 15 – Mar 21"]
  expect cards(tab) == [pre_moved, final_unmoved]
  expect verdict(tab, 3) == [
    "It would have had Mar 15 – Mar 21, but that week is closed. By the curve, its last day under the pressure limit is Apr 23.",
  ]
  close_week(setup, "2027-03-21")
  expect setup.is_visible("That week is already closed.")
  setup.click("Reopen Mar 15 – Mar 21")
  expect cards(tab) == [pre_unmoved, final_unmoved]
  setup.click("Undo")
  expect cards(tab) == [pre_moved, final_unmoved]
}

// Pre's life is 137 days to its limit, and its chart is 143 wide. March 22 is its day 105.
test "the overview, the charts and the calendar file follow the moved change" {
  tab = open_with(with_closed(two_banks(), [on("2027-03-17")]), "/")
  expect tab.texts(css(".bank .badge"))[0] == "In 3 weeks"
  expect tab.attribute(css(".bank:first-child line.change"), "x1") == "76.64"
  tab.click("Pre")
  expect tab.texts(css(".week-number, .verdict h2")) == ["Week 12", "Change Mar 22 – Mar 28"]
  expect tab.attribute(css("rect.week"), "x") == "73.43%"
  tab.click("Calendar")
  expect event_lines(tab) == [
    "DTSTART;VALUE=DATE:20270322",
    "DTEND;VALUE=DATE:20270329",
    "DTSTART;VALUE=DATE:20270412",
    "DTEND;VALUE=DATE:20270419",
  ]
}

test "a change takes the nearer side of the closed weeks, and the yearly cost stays" {
  (closed, card) = each<(List<Int>, Text)>(
    ([], final_unmoved),
    ([on("2027-04-12")], "Final, Change Apr 5 – Apr 11, Closed week"),
    ([on("2027-04-12"), on("2027-04-05")], "Final, Change Apr 19 – Apr 25, Closed week"),
  )
  tab = open_with(with_closed(two_banks(), closed), "/")
  expect cards(tab) == [pre_unmoved, card]
  tab.click("Final")
  expect stats(tab)[3] == "€2,852"
}

// Final's own day is Thursday, April 8.
test "of two days that are equally near, a change takes the later" {
  logbook = two_banks(at_final: Service {
    fitted: on("2026-10-08"),
    read: [(on("2026-10-08"), 90), (on("2027-02-25"), 140)],
  })

  tab = open_with(with_closed(logbook, [on("2027-04-08")]), "/")
  expect cards(tab)[1] == "Final, Change Apr 12 – Apr 18, Closed week"
}

test "a change never moves into the past, and a closed week still takes readings and changes" {
  tab = open_with(with_closed(two_banks(), next_weeks(6)), "/")
  expect cards(tab) == ["Pre, Change Apr 12 – Apr 18, Closed week", final_unmoved]
  tab.click("Round")
  type_line(tab, "Pre", "105", "20000")
  tab.click("Save the round")
  expect tab.is_visible("1 reading saved")
  tab.visit("/banks/4")
  click_all(tab, ["Log a change", "Save"])
  expect tab.has_text(css("main > header"), "fitted Mar 1")
}

// With no readings, Pre is kept to its maximum age, on Sunday, March 21.
test "a change never moves past its limit, even if that side is nearer" {
  tab = open_with(
    with_closed(two_banks(at_pre: Service { fitted: on("2026-09-20") }), [on("2027-03-21")]),
    "/",
  )
  expect cards(tab)[0] == "Pre, Change Mar 8 – Mar 14, Closed week"
}

test "the limit cuts a moved week short" {
  tab = open_with(with_closed(two_banks(), next_weeks(7)), "/")
  expect cards(tab)[0] == "Pre, Change Apr 19 – Apr 23, Closed week"
}

test "with no open day before its limit, a change stays, and its screen says so" {
  tab = open_with(with_closed(two_banks(), next_weeks(8)), "/")
  expect cards(tab) == [pre_unmoved, "Final, Change Apr 26 – May 2, Closed week"]
  expect verdict(tab, 3)[1]
    == "The suggested week is closed, but no open day is left before this filter's limit."
}

test "an overdue bank stays overdue, whatever is closed" {
  tab = open_with(with_closed(two_banks(at_pre: overdue_pre), [on("2027-02-19"), today]), "/")
  expect cards(tab)[0] == "Pre, Change now, Pressure limit" and verdict(tab, 3).size == 1
}

// With the handler, Pre's own day is April 18, and Final's is May 11.
test "a shutdown and its saving go by the moved days" {
  tab = open_with(with_closed(handler_logbook(), [on("2027-04-12"), on("2027-04-19")]), "/")
  expect cards(tab)
    == ["Pre, Change Apr 5 – Apr 11, Closed week", "Final, Change Apr 5 – Apr 11, Shared shutdown"]
  expect verdict(tab, 4)[0]
    .starts_with("Its own week is May 10 – May 16, but sharing a shutdown saves €138.")
}

test "a bank that's moved and then brought forward names both weeks" {
  tab = open_with(with_closed(handler_logbook(), [on("2027-05-10")]), "/")
  expect cards(tab)[1] == "Final, Change Apr 12 – Apr 18, Shared shutdown"
  expect verdict(tab, 4)[0].starts_with(
    "It would have had May 10 – May 16, but that week is closed. Its own week is May 3 – May 9, but"
  )
}

test "a shutdown that has to be in a closed week is still shared, and can be logged" {
  tab = open_with(with_closed(handler_logbook(at_pre: overdue_pre), [today]), "/")
  expect cards(tab)[1] == "Final, Change by Mar 1, Shared shutdown"
  expect verdict(tab, 4)[1]
    == "The suggested week is closed, but another bank's limit calls for a shutdown then."
  click_all(tab, ["Log a shutdown", "Save"])
  expect tab.is_visible("Shutdown saved")
}

// The dates that the calendar gives for one bank with no handler.
fn dates_of(closed: [Int], bank_id: Int) -> List<Text> {
  tab = open_with(with_closed(two_banks(), closed), "/calendar")
  tab.texts(css(".month a[href='/banks/{bank_id}'] .when"))
}

test "the next life counts from the moved day" {
  expect dates_of([on("2027-03-17")], 3)
    == ["Mar 22 – Mar 28", "About Jul 2", "About Oct 12", "About Jan 22"]
  expect dates_of([on("2027-03-17")], 4) == dates_of([], 4)
  expect dates_of([on("2027-04-12")], 4) == ["Apr 5 – Apr 11", "About Oct 10"]
  expect dates_of([on("2027-04-12"), on("2027-04-05")], 4) == ["Apr 19 – Apr 25", "About Oct 18"]
}

test "a later change moves out of a closed week, and those after it follow" {
  expect dates_of([], 3) == ["Mar 15 – Mar 21", "About Jun 29", "About Oct 9", "About Jan 19"]
  expect dates_of([on("2027-06-28")], 3)
    == ["Mar 15 – Mar 21", "About Jun 27", "About Oct 7", "About Jan 17"]
  expect cards(open_with(with_closed(two_banks(), [on("2027-06-28")]), "/"))[0] == pre_unmoved
}

test "the later shutdowns count from the moved one, and move too" {
  (closed, second, third) = each<(List<Int>, Text, Text)>(
    ([], "About Aug 21", "About Dec 31"),
    ([on("2027-08-16")], "About Aug 23", "About Jan 2"),
  )
  tab = open_with(
    with_closed(handler_logbook(), [on("2027-04-12"), on("2027-04-19")] + closed),
    "/calendar",
  )
  expect tab.texts(css(".shutdown .when")) == ["Apr 5 – Apr 11", second, third]
  expect tab.is_visible("6 changes in twelve months, for €1,950 in filters, labor and shutdowns.")
}

// Pre is the only bank. It has no readings, and its Panel may be kept for eight weeks.
fn open_closure(fitted: Int, monday: Int, weeks: Size) -> BrowserTab {
  var logbook = two_banks(at_pre: Service { fitted })
  logbook.remove_bank(final_id)
  logbook.edit_type(pre_type_id, FilterType {
    ..logbook.types[pre_type_id],
    limits: Limits { pressure: 150, weeks: 8 },
  })

  open_with(with_closed(logbook, List.filled_by(weeks, week => monday + 7 * week)), "/calendar")
}

fn dates_in(tab: BrowserTab) -> List<Text> { tab.texts(css(".month .when")) }

const too_young = "The suggested week is closed, but this filter is too young to change before the closure, and a new one wouldn't last through it either."

test "a young filter isn't changed before a closure that the next wouldn't get through, and its screen says why" {
  tab = open_closure(today, on("2027-03-08"), 9)
  expect cards(tab) == ["Pre, Change Apr 26, Maximum age"]
  expect verdict(tab, pre_id)[1] == too_young
}

test "nor is one of the calendar's later filters" {
  tab = open_closure(today, on("2027-06-28"), 9)
  expect dates_in(tab)
    == ["Apr 26", "About Jun 21", "About Aug 16", "About Oct 11", "About Dec 6", "About Jan 31"]
  expect tab.is_visible("6 changes in twelve months, for €960 in filters and labor.")
}

test "a young filter is changed before a closure just if a new one would get through it" {
  tab = open_closure(on("2027-02-22"), on("2027-03-08"), 7)
  expect dates_in(tab)[..2] == ["Mar 1 – Mar 7", "About May 2"]
  expect cards(tab) == ["Pre, Change by Mar 7, Closed week"]
  tab.click("Setup")
  close_week(tab, "2027-04-26")
  expect cards(tab) == ["Pre, Change Apr 19, Maximum age"]
}

test "a filter that's just halfway is changed before any closure, and one a day younger isn't" {
  expect cards(open_closure(on("2027-02-07"), on("2027-03-08"), 9))
    == ["Pre, Change by Mar 7, Closed week"]
  expect cards(open_closure(on("2027-02-08"), on("2027-03-08"), 9))
    == ["Pre, Change Apr 5, Maximum age"]
}
