// What the screens say of the banks "Pre" and "Final", which share a handler. Today is day 420.
import test_tabs { BrowserTab, css }
import ./helpers { open_with }
import ./rules/fixtures { Service, final, final_id, handler_logbook }
import ./rules/logbook { Logbook }
import ./rules/plant { Money }

with test_tabs

// Each card's name, suggestion and reason.
fn cards(tab: BrowserTab) -> List<Text> {
  tab.visit("/")
  tab.texts(css(".bank h2, .advice > *"))
    .chunks(3)
    .map(it => it.join(", ").replace(" · early estimate", ""))
}

// Pre read 155 Pa on February 22.
fn overdue_logbook() -> Logbook {
  handler_logbook(at_pre: Service { fitted: 336, read: [(336, 60), (413, 155)] })
}

// Final's filter was fitted on February 1.
fn young_logbook() -> Logbook {
  handler_logbook(at_final: Service { fitted: 392, read: [(392, 90), (420, 98)] })
}

const together: List<Text> = [
  "Pre, Change Apr 12 – Apr 18, Lowest cost",
  "Final, Change Apr 12 – Apr 18, Shared shutdown",
]

const apart: List<Text> = [
  "Pre, Change Mar 15 – Mar 21, Lowest cost",
  "Final, Change Apr 12 – Apr 18, Lowest cost",
]

test "a bank is brought forward to share a shutdown, until the handler is deleted" {
  tab = open_with(handler_logbook(), "/")
  expect cards(tab) == together
  setup = test_tabs.open_tab("/setup")
  setup.click("Edit AHU")
  setup.click("Delete")
  expect cards(tab) == apart
  setup.click("Undo")
  expect cards(tab) == together
}

test "a shutdown that costs nothing moves no change" {
  expect cards(open_with(handler_logbook(cost: 0), "/")) == apart
}

test "a bank that's in no handler shares nothing, even in the same week" {
  var logbook = handler_logbook()
  logbook.edit_housing(final_id, final)
  expect cards(open_with(logbook, "/")).sorted()
    == ["Final, Change Apr 12 – Apr 18, Lowest cost", "Pre, Change Apr 12 – Apr 18, Lowest cost"]
}

test "an overdue bank stays overdue, and the other is due by today" {
  tab = open_with(overdue_logbook(), "/")
  expect cards(tab)
    == ["Pre, Change now, Pressure limit", "Final, Change by Mar 1, Shared shutdown"]
  expect tab.texts(css(".stats dt + dd"))[0] == "2" and tab.is_visible("1 overdue")
}

test "a filter that's too young for one shutdown joins the next" {
  expect cards(open_with(young_logbook(), "/")) == [
    "Pre, Change Apr 12 – Apr 18, Lowest cost",
    "Final, Change Aug 23 – Aug 29, Shared shutdown",
  ]
}

// Pre was fitted on November 12, and reaches its maximum age on May 13. Final's own day is May 11.
test "one bank's limit cuts the week short for both, on the cards and in the file" {
  tab = open_with(handler_logbook(at_pre: Service { fitted: 311 }), "/")
  expect cards(tab) == [
    "Pre, Change May 10 – May 13, Shared shutdown",
    "Final, Change May 10 – May 13, Lowest cost",
  ]
  tab.click("Calendar")
  tab.click("Download as .ics")
  event: List<Text> = ["DTSTART;VALUE=DATE:20270510", "DTEND;VALUE=DATE:20270514"]
  expect tab.downloads()[0]
      .text()
      .lines()
      .filter(line => line.contains("DATE"))
      .map(line => copy line)
    == event + event
}

// Days 162 and 253 are June 16 and September 15, 2026.
test "with no curve, a bank joins from halfway if it wastes less than the shutdown costs" {
  (fitted, cost, card) = each(
    (162, Money(114), "Final, Change Mar 15 – Mar 16, Shared shutdown"),
    (162, 113, "Final, Change Jun 14 – Jun 15, Maximum age"),
    (253, 1000, "Final, Change Mar 15 – Mar 16, Shared shutdown"),
    (254, 1000, "Final, Change Sep 13 – Sep 15, Shared shutdown"),
  )
  logbook =
    handler_logbook(at_pre: Service { fitted: 253 }, at_final: Service { fitted }, cost: cost)
  expect cards(open_with(logbook, "/")) == ["Pre, Change Mar 15 – Mar 16, Maximum age", card]
}
