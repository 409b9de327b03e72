import test_tabs { BrowserTab, css, open_tab }
import ../helpers { click_all, open_with, save_form, steady_logbook }
import ../rules/fixtures {
  ahu_id, bag, filter_fitted, final_type_id, handler_logbook, on, pre, read_twice, supply,
}
import ../rules/logbook { Logbook }
import ../rules/plan { Limits }
import ../rules/plant { FilterType, Housing }

with test_tabs

fn open_form(logbook: Logbook, address: Str = "/banks/4") -> BrowserTab {
  tab = open_with(logbook, address)
  tab.click("Log a shutdown")
  tab
}

fn tick_of(name: Str) -> Text { css("fieldset[aria-label='{name}'] > :first-child input") }

// Each filter of Pre and then of Final, newest first, with its type and its number of readings.
fn filters() -> List<Text> {
  ["/banks/3", "/banks/4"].flat_map(address => {
    rows = open_tab(address)
      .texts(css("table[aria-label='Filters'] tbody tr > :is(:nth-child(-n+2), :nth-child(4))"))
    rows.chunks(3).map(it => it.join(" "))
  })
}

const old_panel = "Dec 7, 2026 Panel 2"
const old_bag = "Oct 12, 2026 Bag 2"

test "a shutdown gives both banks a new filter, and one Undo takes it back" {
  tab = open_form(handler_logbook())
  expect tab.value("Day") == "2027-03-01"
  tab.click("Save")
  expect filters() == ["Mar 1, 2027 Panel 0", old_panel, "Mar 1, 2027 Bag 0", old_bag]
  tab.click("Undo")
  expect filters() == [old_panel, old_bag] and tab.is_visible("Change Apr 12 – Apr 18")
}

test "a bank that's unticked keeps its filter" {
  tab = open_form(handler_logbook())
  tab.click(tick_of("Pre"))
  save_form(tab, [("Day", "2027-02-26")])
  expect filters() == [old_panel, "Feb 26, 2027 Bag 1", "Oct 12, 2026 Bag 1"]
}

test "each bank has its own type, and its own answer about that day's readings" {
  tab = open_form(handler_logbook())
  tab.click("The old filter keeps that day's 140.0 Pa")
  save_form(tab, [("Filter type at Pre", "Bag")])
  expect filters() == ["Mar 1, 2027 Bag 0", old_panel, "Mar 1, 2027 Bag 1", "Oct 12, 2026 Bag 1"]
}

// Final is too young for Pre's shutdown, but joins Pre's next one. Carbon is in none this year.
test "the form lists the handler's banks, and ticks this one and those of its shutdown" {
  var logbook = handler_logbook(at_final: read_twice(on("2027-02-01"), 90, 98))
  _ = logbook.add_bank(supply, filter_fitted(on("2027-02-09"), type_id: final_type_id))
  type_id = logbook.add_type(FilterType {
    ..bag,
    name: "Carbon",
    limits: Limits { pressure: 250, weeks: 208 },
  })

  _ = logbook.add_bank(
    Housing { ..pre, name: "Carbon", handler_id: ahu_id },
    filter_fitted(on("2027-02-09"), type_id: type_id),
  )
  (address, ticks) = each(
    ("/banks/3", [true, false, false]),
    ("/banks/4", [true, true, false]),
    ("/banks/8", [false, false, true]),
  )
  tab = open_form(logbook, address: address)
  expect tab.count(css("fieldset")) == 3
  expect ["Pre", "Final", "Carbon"].map(name => tab.is_checked(tick_of(name))) == ticks
}

test "a bank with no handler has no shutdown to log" {
  tab = open_with(steady_logbook(), "/banks/2")
  expect tab.is_visible("Log a change") and not tab.is_visible("Log a shutdown")
}

test "with no bank ticked, or on a day that's refused, nothing is logged" {
  tab = open_form(handler_logbook())
  save_form(tab, [("Day", "2027-03-02")])
  expect tab.texts(css("dialog .alert"))
    == ["Pre: That day hasn't come yet.", "Final: That day hasn't come yet."]
  save_form(tab, [("Day", "2026-12-07")])
  expect tab.texts(css("dialog .alert")) == ["Pre: Another filter was fitted on that day."]
  save_form(tab, [("Day", "1989-12-31")])
  expect tab.is_visible("Enter a date between 1990 and 2199.")
  for name in ["Pre", "Final"] { tab.click(tick_of(name)) }

  save_form(tab, [("Day", "2027-03-01")])
  expect tab.texts(css("dialog .alert")) == ["Tick each bank that was changed."]
  expect filters() == [old_panel, old_bag]
}

test "a change that another tab has logged meanwhile stops the whole shutdown" {
  tab = open_form(handler_logbook(), address: each("/banks/3", "/banks/4"))
  other = open_tab("/banks/4")
  other.click("Log a change")
  other.click("Save")
  tab.click("Save")
  expect tab.texts(css("dialog .alert")) == ["Final: Another filter was fitted on that day."]
  expect filters() == [old_panel, "Mar 1, 2027 Bag 0", old_bag]
}

test "a bank that another tab has deleted is named, and can be unticked" {
  tab = open_form(handler_logbook())
  other = open_tab("/banks/3")
  click_all(other, ["Edit bank", "Delete", "Delete the bank"])
  tab.click("Save")
  expect tab.texts(css("dialog .alert")) == ["Pre: That has since been changed or removed."]
  expect filters() == [old_bag]
  tab.click(tick_of("Pre"))
  tab.click("Save")
  expect filters() == ["Mar 1, 2027 Bag 0", old_bag]
}
