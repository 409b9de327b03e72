// What the screens say of the banks "Pre" and "Final", which share a handler.
import test_tabs { css }
import ./helpers { cards, event_lines, open_with, stats }
import ./rules/fixtures {
  Service, add_bank, ahu_id, filter_fitted, final, final_id, final_service, final_type_id,
  handler_logbook, on, overdue_pre, pre_id, read_twice, supply, two_banks,
}
import ./rules/logbook { Logbook }
import ./rules/plant { Housing, Money }

with test_tabs

fn overdue_logbook() -> Logbook { handler_logbook(at_pre: overdue_pre) }

fn young_logbook() -> Logbook {
  handler_logbook(at_final: read_twice(on("2027-02-01"), 90, 98))
}

const together: List<Text> = [
  "Pre, Change Apr 12 – Apr 18, Lowest cost",
  "Final, Change Apr 12 – Apr 18, Shared shutdown",
]

const apart: List<Text> = [
  "Pre, Change Mar 15 – Mar 21, Lowest cost",
  "Final, Change Apr 12 – Apr 18, Lowest cost",
]

test "a bank is brought forward to share a shutdown, until the handler is deleted" {
  tab = open_with(handler_logbook(), "/")
  expect cards(tab) == together
  setup = test_tabs.open_tab("/setup")
  setup.click("Edit AHU")
  setup.click("Delete")
  expect cards(tab) == apart
  setup.click("Undo")
  expect cards(tab) == together
}

test "a shutdown that costs nothing moves no change" {
  expect cards(open_with(handler_logbook(cost: 0), "/")) == apart
}

test "a bank that's in no handler shares nothing, even in the same week" {
  var logbook = handler_logbook()
  logbook.edit_housing(final_id, final)
  expect cards(open_with(logbook, "/")).sorted()
    == ["Final, Change Apr 12 – Apr 18, Lowest cost", "Pre, Change Apr 12 – Apr 18, Lowest cost"]
}

test "an overdue bank stays overdue, and the other is due by today" {
  tab = open_with(overdue_logbook(), "/")
  expect cards(tab)
    == ["Pre, Change now, Pressure limit", "Final, Change by Mar 1, Shared shutdown"]
  expect stats(tab)[0] == "2" and tab.is_visible("1 overdue")
}

test "a filter that's too young for one shutdown joins the next" {
  expect cards(open_with(young_logbook(), "/")) == [
    "Pre, Change Apr 12 – Apr 18, Lowest cost",
    "Final, Change Aug 23 – Aug 29, Shared shutdown",
  ]
}

// Pre reaches its maximum age on May 13. Final's own day is May 11.
test "one bank's limit cuts the week short for both, on the cards and in the file" {
  tab = open_with(handler_logbook(at_pre: Service { fitted: on("2026-11-12") }), "/")
  expect cards(tab) == [
    "Pre, Change May 10 – May 13, Shared shutdown",
    "Final, Change May 10 – May 13, Lowest cost",
  ]
  tab.click("Calendar")
  event: List<Text> = ["DTSTART;VALUE=DATE:20270510", "DTEND;VALUE=DATE:20270514"]
  expect event_lines(tab) == event + event
}

test "with no curve, a bank joins from halfway if it wastes less than the shutdown costs" {
  (fitted, cost, card) = each<(Int, Money, Text)>(
    (on("2026-06-16"), 114, "Final, Change Mar 15 – Mar 16, Shared shutdown"),
    (on("2026-06-16"), 113, "Final, Change Jun 14 – Jun 15, Maximum age"),
    (on("2026-09-15"), 1000, "Final, Change Mar 15 – Mar 16, Shared shutdown"),
    (on("2026-09-16"), 1000, "Final, Change Sep 13 – Sep 15, Shared shutdown"),
  )
  logbook = handler_logbook(
    at_pre: Service { fitted: on("2026-09-15") },
    at_final: Service { fitted },
    cost: cost,
  )
  expect cards(open_with(logbook, "/")) == ["Pre, Change Mar 15 – Mar 16, Maximum age", card]
}

// The total, and then each entry.
fn calendar(logbook: Logbook) -> List<Text> {
  open_with(logbook, "/calendar").texts(css("hgroup p, .month > a, .shutdown"))
}

test "the calendar lists a shutdown as one entry, and counts its cost once" {
  expect calendar(handler_logbook()) == [
    "6 changes in twelve months, for €1,950 in filters, labor and shutdowns.",
    "AHU shutdown Apr 12 – Apr 18 Pre 6 × Panel Final 6 × Bag",
    "AHU shutdown About Aug 28 Pre Final",
    "AHU shutdown About Jan 7 Pre Final",
  ]

  // April 18 is 1.58 months along.
  tab = open_with(handler_logbook(), "/calendar")
  expect tab.texts(css(".price")) == ["€650", "€650", "€650"]
  expect tab.count(css(".track .change")) == 6
  expect tab.attribute(css(".track:last-child .first"), "style")?.contains("13.19%") == true
}

test "the calendar has the same total with no handler as with a free shutdown" {
  expect calendar(two_banks())[0] == "6 changes in twelve months, for €1,320 in filters and labor."
  expect calendar(handler_logbook(cost: 0))[0]
    == "6 changes in twelve months, for €1,320 in filters, labor and shutdowns."
}

// Pre's curve passes 150 Pa at 74.3 days, so its last day was February 19, and its life is 74 days.
test "an overdue bank's shutdown is today's, and the year goes on from there" {
  expect calendar(overdue_logbook()) == [
    "8 changes in twelve months, for €2,570 in filters, labor and shutdowns.",
    "AHU shutdown By Mar 1 Pre Was due Feb 19 6 × Panel Final 6 × Bag",
    "AHU shutdown About May 14 Pre",
    "AHU shutdown About Jul 27 Pre Final",
    "AHU shutdown About Oct 9 Pre",
    "AHU shutdown About Dec 22 Pre Final",
  ]
}

test "a shutdown can be one bank's suggested change, and a later change of another" {
  expect calendar(young_logbook()) == [
    "5 changes in twelve months, for €1,610 in filters, labor and shutdowns.",
    "AHU shutdown Apr 12 – Apr 18 Pre 6 × Panel",
    "AHU shutdown Aug 23 – Aug 29 Pre Final 6 × Bag",
    "AHU shutdown About Jan 7 Pre Final",
  ]
}

test "a bank's screen gives its own week, what sharing saves and the other banks" {
  tab = open_with(handler_logbook(), "/banks/4")
  expect tab.texts(css(".week-number, .verdict h2")) == ["Week 15", "Change Apr 12 – Apr 18"]
  expect tab.has_text(
    css(".why"),
    "Its own week is May 10 – May 16, but sharing a shutdown saves €143.",
  )
  expect tab.texts(css(".others")) == ["This shutdown of AHU also takes Pre."]
  expect stats(tab)[3] == "€3,130"

  // A life that's tried on one bank doesn't follow the link to another.
  tab.type("Try another life", "3")
  tab.click("Pre")
  expect tab.has_text(css(".why"), "From then on, the extra fan electricity outweighs")
  expect tab.texts(css(".others")) == ["This shutdown of AHU also takes Final."]
  expect tab.has_text(css(".tried"), "which is the least")
}

test "the saving goes by the shutdown that the bank joins" {
  expect open_with(overdue_logbook(), "/banks/4").has_text(css(".why"), "saves €86.")
  tab = open_with(young_logbook(), "/banks/4")
  expect tab.has_text(css(".why"), "Its own week is Aug 30 – Sep 5,")
  tab.click("Pre")
  expect tab.texts(css(".others")) == ["This shutdown of AHU takes no other bank."]
}

// Final's curve passes 250 Pa after 323 days, so its chart is 339 days wide. April 12 and April 18
// are its days 182 and 188.
test "the charts mark the shared week" {
  tab = open_with(handler_logbook(), "/banks/4")
  expect tab.attribute(css("rect.week"), "x") == "53.69%"
  tab.click("Banks")
  expect tab.attribute(css(".bank:last-child line.change"), "x1") == "58.2"
}

// Supply has no handler, and is due on May 4, between Final's shutdown and its own day.
test "the overview is in the order of the suggested changes" {
  var logbook = handler_logbook()
  _ = logbook.add_bank(supply, filter_fitted(on("2026-05-05"), type_id: final_type_id))
  expect open_with(logbook, "/").texts(css(".bank h2")) == ["Pre", "Final", "Supply"]
}

test "four banks share every shutdown, and a bank's screen lists the other three" {
  var logbook = handler_logbook()
  for name in ["Left", "Right"] {
    housing = Housing { ..final, name, handler_id: ahu_id }
    _ = add_bank(edit logbook, housing, final_service, type_id: final_type_id)
  }

  expect open_with(logbook, "/banks/{pre_id}").texts(css(".others"))
    == ["This shutdown of AHU also takes Final, Left and Right."]
  expect calendar(logbook) == [
    "12 changes in twelve months, for €3,990 in filters, labor and shutdowns.",
    "AHU shutdown Apr 12 – Apr 18 Pre 6 × Panel Final 6 × Bag Left 6 × Bag Right 6 × Bag",
    "AHU shutdown About Aug 28 Pre Final Left Right",
    "AHU shutdown About Jan 7 Pre Final Left Right",
  ]
}
