import test_tabs { css, open_tab }
import ./helpers { click_all, close_week, open_with, steady_logbook }
import ./rules/fixtures {
  ahu_id, bag, filter_fitted, final, final_id, handler_logbook, log_change, logbook_with, on,
  reading, supply, with_closed,
}
import ./rules/history { History }
import ./rules/logbook { Logbook }
import ./rules/plant { Handler, Housing }
import ./rules/readings { Tenths }

with test_tabs

test "the first visit shows the example" { expect open_tab("/").count(css(".bank")) == 8 }

const addresses = ["/", "/banks/2", "/round", "/calendar", "/compare", "/setup"]

test "every screen fits a phone" {
  set_time_limit(120s)
  tab = open_with(steady_logbook(), "/")
  tab.resize(360, 740)
  for address in addresses {
    tab.visit(address)
    expect not tab.overflows_horizontally(css("html"))
  }
}

test "a handler's screens and forms fit a phone, even with long names" {
  set_time_limit(120s)
  var logbook = handler_logbook()
  name = "Laborlüftungszentralgerät".repeat(2)
  logbook.edit_handler(ahu_id, Handler { name, shutdown_cost: 10_000_000 })
  logbook.edit_housing(final_id, Housing { ..final, name, handler_id: ahu_id })
  tab = open_with(logbook, "/")
  tab.resize(360, 740)
  for address in ["/", "/calendar", "/setup", "/banks/3"] {
    tab.visit(address)
    expect not tab.overflows_horizontally(css("html"))
  }

  for form in ["Log a shutdown", "Edit bank"] {
    tab.click(form)
    expect not tab.overflows_horizontally(css("dialog"))
    tab.click("Cancel")
  }
}

test "closed weeks can be reopened on a phone, and are shaded on each bank's row there" {
  set_time_limit(120s)
  tab = open_with(with_closed(handler_logbook(), [on("2027-04-12"), on("2027-12-26")]), "/setup")
  tab.resize(360, 740)
  expect not tab.overflows_horizontally(css("html"))
  expect not tab.overflows_horizontally(css(".closed-weeks tbody tr:last-child td:last-child"))
  tab.click("Reopen Dec 20 – Dec 26")
  tab.click("Calendar")
  expect tab.count(css(".closed")) == 2 and not tab.overflows_horizontally(css("html"))
  shade = tab.bounding_box(css(".track:last-child .closed"))
  expect shade.width > 5.0 and shade.height == tab.bounding_box(css(".track:last-child")).height
}

test "clicking and typing at random breaks no screen" {
  set_time_limit(120s)
  open_with(steady_logbook(), addresses[each(0..addresses.size)]).run_random_steps(80)
}

test "clicking and typing at random in a shutdown's form breaks no screen" {
  set_time_limit(120s)
  tab = open_with(handler_logbook(), "/banks/4")
  tab.click("Log a shutdown")
  tab.run_random_steps(80)
}

test "every screen copes with wild readings, and with filters from decades ago or ahead" {
  var logbook = logbook_with([reading(0, 0.1), reading(1, 5000, flow: 720)])
  _ = logbook.add_bank(Housing { ..supply, name: "Old" }, filter_fitted(on("1990-06-03")))
  if each(false, true) { log_change(edit logbook, on("2190-04-15")) }
  if each(false, true) {
    handler_id = logbook.add_handler(Handler { name: "AHU", shutdown_cost: 10_000_000 })
    for id, bank in copy logbook.banks {
      logbook.edit_housing(id, Housing { ..bank.housing, handler_id })
    }
  }

  tab = open_with(logbook, "/")
  for address in addresses {
    tab.visit(address)
    expect tab.count(css("h1")) == 1 and not tab.screen().contains("NaN")
  }

  tab.visit("/banks/3")
  expect tab.is_visible("Change now")
}

const large_log_start = on("2022-03-07")

fn read_weekly_for_five_years(edit history: History) {
  for week in 0..260 {
    number = large_log_start + week * 7
    if week > 0 and week % 26 == 0 { history.fit(filter_fitted(number)) }
    history.add_reading(reading(number, Tenths.units(500 + week % 26 * 40)))
  }
}

fn large_logbook() -> Logbook {
  var logbook = Logbook()
  first = filter_fitted(large_log_start, type_id: logbook.add_type(bag))
  for number in 1..=60 {
    id = logbook.add_bank(Housing { ..supply, name: "Bank {number}" }, first)
    logbook.edit_history(id, history => read_weekly_for_five_years(edit history))
  }

  logbook
}

test "a building of 60 banks and 15,600 readings can be compared and added to" {
  set_time_limit(120s)
  tab = open_with(large_logbook(), "/compare")
  expect tab.count(css(".offer")) == 60
  click_all(tab, [
    "Round",
    "Fan stopped at Bank 1",
    "Page 3",
    "Fan stopped at Bank 60",
    "Save the round",
  ])
  expect tab.is_visible("2 readings saved")
}

// The banks are all alike, so every shutdown takes them all.
test "60 banks of one handler can be planned, and changed in one shutdown" {
  set_time_limit(120s)
  var logbook = large_logbook()
  handler_id = logbook.add_handler(Handler { name: "AHU", shutdown_cost: 150 })
  for id, bank in copy logbook.banks {
    logbook.edit_housing(id, Housing { ..bank.housing, handler_id })
  }

  tab = open_with(logbook, "/calendar")
  shutdowns = tab.count(css(".shutdown"))
  expect shutdowns > 0 and tab.count(css(".month a")) == 60 * shutdowns
  tab.visit("/banks/2")
  click_all(tab, ["Log a shutdown", "Save", "Banks"])
  expect tab.is_visible("Shutdown saved") and tab.count(css(".bank .badge", text: "This week")) == 0
}

// With no open day, every change is looked for in vain and stays.
test "60 banks can be planned with every week from 1990 to 2199 closed" {
  set_time_limit(120s)
  logbook = large_logbook()
  wanted = open_with(logbook, "/calendar").texts(css(".month a"))
  tab = open_with(
    with_closed(logbook, List.filled_by(10_958, week => on("1990-01-01") + 7 * week)),
    "/calendar",
  )
  expect tab.texts(css(".month a")) == wanted and tab.count(css(".track:last-child .closed")) == 53
  tab.click("Setup")
  close_week(tab, "2199-12-31")
  expect tab.is_visible("That week is already closed.")
  tab.click("Reopen Jan 1 – Jan 7, 1990")
  expect tab.is_visible("Week reopened")
}
