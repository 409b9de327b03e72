// The round's date, as it's typed key by key. Today is March 1, 2027.
import json
import random
import test_tabs { BrowserTab, open_tab }
import time { Date }
import ./helpers { cards, cells, click_all, holdup, open_with, shown_day, type_line }
import ./rules/fixtures { day, on, pre_id, today, two_banks }
import ./rules/logbook { Logbook }

with test_tabs

const bad_date = "The round's date isn't a whole, real day."

// The keys begin in the month, which is followed by the day and the year.
fn key_in(tab: BrowserTab, keys: Str) {
  tab.focus("Pressure drop at Final")
  tab.focus("Day of the round")
  for key in keys.split(' ') { tab.press(key) }
}

test "a round isn't saved until its date is put right, and is then saved under that day" {
  set_time_limit(120s)
  (keys, is_date_first) = (each("0 2 2 9", "0 2 3 0", "backspace"), each(false, true))
  tab = open_with(two_banks(), "/round")
  if not is_date_first { type_line(tab, "Pre", "104", "20000") }
  key_in(tab, keys)
  expect holdup(tab) == bad_date
  if is_date_first { type_line(tab, "Pre", "104", "20000") } else { tab.click("Airflow at Final") }
  expect holdup(tab) == bad_date and tab.value("Pressure drop at Pre") == "104"

  key_in(tab, "0 2 2 8")
  tab.click("Save the round")
  expect tab.is_visible("1 reading saved")
  expect cards(tab)[0] == "Pre, Change Mar 15 – Mar 21, Lowest cost"
  tab.click("Pre")
  expect cells(tab, 1) == ["Mar 1, 2027", "Feb 28, 2027", "Dec 7, 2026"]
}

test "a date that isn't whole holds up every tab, and mending its one part keeps the answers" {
  set_time_limit(120s)
  tab = open_with(two_banks(), "/round")
  click_all(tab, ["Banks", "Pre", "Log a change", "Save", "Round", "Old filter"])
  type_line(tab, "Pre", "104", "20000")
  other = open_tab("/round")
  key_in(tab, "backspace")
  expect holdup(tab) == bad_date and holdup(other) == bad_date and shown_day(other) == ""
  key_in(tab, "0 3")
  expect tab.is_checked("Old filter") and shown_day(other) == "2027-03-01"
  other.click("Save the round")
  expect days_read(other) == ["2027-03-01"]
}

test "a blank round's date is back at today after a reload" {
  set_time_limit(120s)
  tab = open_with(two_banks(), "/round")
  key_in(tab, "backspace")
  expect holdup(tab) == bad_date
  tab.reload()
  expect shown_day(tab) == "2027-03-01" and holdup(tab) == "0 of 2 read"
}

const unfinished_round = `{"day":"2027-03-01","is_day_unfinished":true,"entries":[[3,{"pressure":"104","flow":"20000","is_stopped":false}]]}`

test "a round with an unfinished date is saved as it always was" {
  set_time_limit(120s)
  tab = open_with(two_banks(), "/round")
  type_line(tab, "Pre", "104", "20000")
  key_in(tab, "backspace")
  expect tab.stored(:local, "round") == unfinished_round
}

test "a round that was saved with an unfinished date opens with a blank one, and is held up" {
  tab = open_with(two_banks(), "/round")
  tab.store(:local, "round", unfinished_round)
  tab.reload()
  expect shown_day(tab) == "" and tab.value("Pressure drop at Pre") == "104"
  expect holdup(tab) == bad_date
}

// A field's value is empty unless it shows a real day. A year such as 0020 is still being typed.
fn whole_day(tab: BrowserTab) -> Text {
  shown = shown_day(tab)
  if shown.size == 10 and not shown.starts_with("0") { shown } else { "" }
}

// Pre's filter was fitted on December 7, 2026, and Final has no line.
fn can_be_saved_under(shown: Str) -> Bool {
  Date.parse(shown) is some(date) and day(on("2026-12-07")) <= date <= day(today)
}

fn days_read(tab: BrowserTab) -> List<Text> {
  logbook = json.decode<Logbook>(tab.stored(:unsent, "logbook") else panic("a log is saved"))
  logbook.banks[pre_id].history.readings.filter(it => it.pressure == 104).map(it => "{it.day}")
}

const any_key = ["0", "1", "2", "3", "9", "up", "down", "left", "right", "backspace", "enter"]

type Move = press_keys | retype | leave_field | change_screen | reload | save_and_undo

test "whatever is done, only a key alters the date, and a round is saved under just the day shown" {
  set_time_limit(120s)
  var rng = random.new(each(0..6))
  tab = open_with(two_banks(), "/round")
  type_line(tab, "Pre", "104", "20000")
  var shown = "2027-03-01"
  for _ in 0..40 {
    match Move.all[rng.below(Move.all.size)] {
      :press_keys => {
        key_in(tab, List.filled_by(3, _ => any_key[rng.below(any_key.size)]).join(" "))
        expect tab.is_enabled("Save the round") == can_be_saved_under(whole_day(tab))

        // Chromium itself turns a lone 0 into 01, as the cursor leaves that part.
        for key in ["right", "left"] { tab.press(key) }

        shown = whole_day(tab)
      }
      :retype => {
        key_in(tab, "0 2 {rng.below(4)} {rng.below(10)} 2 0 2 7")
        shown = whole_day(tab)
      }
      :leave_field => tab.click("Airflow at Final")
      :change_screen => click_all(tab, ["Calendar", "Round"])
      :reload => tab.reload()
      :save_and_undo => if can_be_saved_under(shown) {
        tab.click("Save the round")
        expect days_read(tab) == [shown]
        click_all(tab, ["Undo", "Round"])
      }
    }

    expect whole_day(tab) == shown and tab.value("Pressure drop at Pre") == "104"
    expect tab.is_enabled("Save the round") == can_be_saved_under(shown)
  }
}
