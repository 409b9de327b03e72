// The round's date, as it's typed key by key. Today is March 1, 2027, which is day 420.
import test_tabs { BrowserTab, css }
import ./helpers { cards, cells, open_with }
import ./rules/fixtures { ahu_id, handler_logbook }

with test_tabs

const date_field = "Day of the round"
const bad_date = "The round's date isn't a whole, real day."

fn open_round() -> BrowserTab {
  var logbook = handler_logbook()
  logbook.remove_handler(ahu_id)
  open_with(logbook, "/round")
}

fn enter_line(tab: BrowserTab) {
  tab.type("Pressure drop at Pre", "104")
  tab.type("Airflow at Pre", "20000")
}

// The keys begin in the month, which is followed by the day and the year.
fn key_in(tab: BrowserTab, keys: Str) {
  tab.focus("Pressure drop at Final")
  tab.focus(date_field)
  for key in keys.split(' ') { tab.press(key) }
}

fn is_held_up(tab: BrowserTab) -> Bool {
  tab.is_disabled("Save the round") and tab.texts(css(".progress")) == [bad_date]
}

test "a round isn't saved until its date is put right, and is then saved under that day" {
  set_time_limit(120s)
  (keys, is_date_first) = (each("0 2 2 9", "0 2 3 0", "backspace"), each(false, true))
  tab = open_round()
  if not is_date_first { enter_line(tab) }
  key_in(tab, keys)
  expect is_held_up(tab)
  if is_date_first { enter_line(tab) } else { tab.click("Airflow at Final") }
  expect is_held_up(tab) and tab.value("Pressure drop at Pre") == "104"

  key_in(tab, "0 2 2 8")
  tab.click("Save the round")
  expect tab.is_visible("1 reading saved")
  expect cards(tab)[0] == "Pre, Change Mar 15 – Mar 21, Lowest cost"
  tab.click("Pre")
  expect cells(tab, 1) == ["Mar 1, 2027", "Feb 28, 2027", "Dec 7, 2026"]
}
