import test_tabs { css, open_tab }
import ./helpers { open_with, steady_logbook }
import ./rules/fixtures { bag, bag_id, change_on, day, logbook_with, reading, supply }
import ./rules/history { Filter, History }
import ./rules/logbook { Logbook }
import ./rules/plant { Housing }
import ./rules/readings { Tenths }

with test_tabs

test "the first visit shows the example" { expect open_tab("/").count(css(".bank")) == 8 }

const addresses = ["/", "/banks/2", "/round", "/calendar", "/compare", "/setup"]

test "every screen fits a phone" {
  set_time_limit(120s)
  tab = open_with(steady_logbook(), "/")
  tab.resize(360, 740)
  for address in addresses {
    tab.visit(address)
    expect not tab.overflows_horizontally(css("html"))
  }
}

test "clicking and typing at random breaks no screen" {
  set_time_limit(120s)
  open_with(steady_logbook(), addresses[each(0..addresses.size)]).run_random_steps(80)
}

test "every screen copes with wild readings, and with filters from decades ago or ahead" {
  var logbook = logbook_with([reading(0, 0.1), reading(1, 5000, flow: 720)])
  _ = logbook.add_bank(
    Housing { ..supply, name: "Old" },
    Filter { fitted: day(-13_000), type_id: bag_id },
  )
  if each(false, true) { change_on(edit logbook, 60_000) }
  tab = open_with(logbook, "/")
  for address in addresses {
    tab.visit(address)
    expect tab.count(css("h1")) == 1 and not tab.screen().contains("NaN")
  }

  tab.visit("/banks/3")
  expect tab.is_visible("Change now")
}

fn read_weekly_for_five_years(edit history: History) {
  for week in 0..260 {
    number = week * 7 - 1400
    if week > 0 and week % 26 == 0 { history.fit(Filter { fitted: day(number), type_id: bag_id }) }
    history.add_reading(reading(number, Tenths.units(500 + week % 26 * 40)))
  }
}

test "a building of 60 banks and 15,600 readings can be compared and added to" {
  set_time_limit(120s)
  var logbook = Logbook()
  first = Filter { fitted: day(-1400), type_id: logbook.add_type(bag) }
  for number in 1..=60 {
    id = logbook.add_bank(Housing { ..supply, name: "Bank {number}" }, first)
    logbook.edit_history(id, history => read_weekly_for_five_years(edit history))
  }

  tab = open_with(logbook, "/compare")
  expect tab.count(css(".offer")) == 60
  for target in [
    "Round",
    "Fan stopped at Bank 1",
    "Page 3",
    "Fan stopped at Bank 60",
    "Save the round",
  ] {
    tab.click(target)
  }

  expect tab.is_visible("2 readings saved")
}
