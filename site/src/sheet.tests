// The round that's being walked keeps its day and its entries. The clock starts just before
// midnight.
import clock { FakeClock }
import test_tabs { BrowserTab, open_tab, wait }
import ./helpers {
  cells, checks, click_all, open_with, pick_day, save_form, shown_day, steady_logbook, type_line,
}
import ./rules/fixtures { filter_fitted, on, supply }
import ./rules/plant { Housing }

// This is 23:59:50 on March 1, 2027.
with test_tabs, Clock = FakeClock { ms: 1_803_945_590_000 }

test "typing a round's only entry again doesn't move it to another day" {
  tab = open_with(steady_logbook(), "/round")
  tab.type("Pressure drop at Supply", "12")
  wait(2m)
  for text in ["", "120"] { tab.type("Pressure drop at Supply", text) }

  expect shown_day(tab) == "2027-03-01"
}

test "a day that was chosen for an empty sheet isn't given to a later day's round" {
  tab = open_with(steady_logbook(), "/round")
  pick_day(tab, "2027-02-26")
  expect shown_day(tab) == "2027-02-26"
  wait(2m)
  expect shown_day(tab) == "2027-03-02"
}

type Move = enter | erase | choose_day | pass_midnight | reload | save_in_other_tab

test "the day changes only when it's chosen, or when an empty sheet starts afresh" {
  set_time_limit(120s)
  tab = open_with(steady_logbook(), "/round")
  var today = "2027-03-01", wanted = "2027-03-01", is_typed = false
  for move in [each(Move.enter, :choose_day), each(Move.all), each(Move.all)] {
    match move {
      :enter | :erase => {
        if is_typed != (move == :enter) { tab.click("Fan stopped at Supply") }
        is_typed = move == :enter
      }
      :choose_day => {
        wanted = "2027-02-26"
        pick_day(tab, wanted)
      }
      :pass_midnight => {
        wait(2m)
        if not is_typed and today != "2027-03-02" { wanted = "2027-03-02" }
        today = "2027-03-02"
      }
      :reload => {
        tab.reload()
        if not is_typed { wanted = today }
      }
      :save_in_other_tab => if is_typed {
        open_tab("/round").click("Save the round")
        (wanted, is_typed) = (copy today, false)
      }
    }

    expect shown_day(tab) == wanted
  }
}

// The round of February 26 has a line for "Supply", and none yet for "Attic".
fn begin_round() -> BrowserTab {
  var logbook = steady_logbook()
  first = filter_fitted(on("2026-12-21"))
  _ = logbook.add_bank(Housing { ..supply, name: "Attic" }, first)
  tab = open_with(logbook, "/round")
  pick_day(tab, "2027-02-26")
  type_line(tab, "Supply", "118", "3600")
  tab
}

test "Undo brings back the round that went when the log was replaced" {
  tab = begin_round()
  click_all(tab, ["Setup", "Load the example"])
  expect tab.screen().contains("The round that hasn't been saved goes too.")
  click_all(tab, ["Replace", "Undo", "Round"])
  expect checks(tab) == ["118 Pa As expected", "–"]
}

test "Undo loses neither a saved round nor the next one, once that's begun" {
  tab = begin_round()
  click_all(tab, ["Save the round", "Round", "Fan stopped at Attic", "Undo"])
  expect tab.is_visible("That can't be undone, since another round has been begun.")
  expect tab.is_checked("Fan stopped at Attic")
  tab.visit("/banks/2")
  expect cells(tab, 4)[0] == "118 Pa"
}

// Each of these is what's pressed, from the round's screen, for a step that can be undone.
const undoable_steps: List<List<Text>> = [
  ["Save the round"],
  ["Setup", "Load the example", "Replace"],
  ["Setup", "Clear the log", "Replace"],
  ["Banks", "Supply", "Edit bank", "Delete", "Delete the bank"],
  ["Banks", "Supply", "Log a change", "Save"],
  ["Banks", "Supply", "Edit the reading of Feb 22", "Delete"],
]

// This is all of the saved log but its next id, which Undo doesn't wind back.
fn saved_log(tab: BrowserTab) -> Text {
  text = tab.stored(:unsent, "logbook") else panic("a log is saved")
  (contents, some(_)) = text.cut_text(`"next_id"`) else panic("it ends with its next id")
  contents
}

test "after any step and its Undo, the log and the sheet are both as they were" {
  set_time_limit(120s)
  tab = begin_round()
  before = saved_log(tab)
  click_all(tab, each(undoable_steps))
  expect saved_log(tab) != before
  tab.click("Undo")
  tab.visit("/round")
  expect saved_log(tab) == before
  expect checks(tab) == ["118 Pa As expected", "–"] and shown_day(tab) == "2027-02-26"
}

// The example's banks can have the ids of this log's.
test "what was typed for another log's banks isn't given to this one's by Undo" {
  tab = begin_round()
  click_all(tab, ["Setup", "Load the example", "Replace", "Round"])
  click_all(tab, ["Fan stopped at AHU-1 final", "Undo"])
  expect checks(tab) == ["118 Pa As expected", "–"]
}

// This fills a browser's 5 MB, less room for the keys, so the log can't grow by a reading. A sheet
// that's cleared shrinks, so that would still be saved.
fn fill_storage(tab: BrowserTab) {
  used = (tab.stored(:unsent, "logbook")?.size else 0) + (tab.stored(:local, "round")?.size else 0)
  tab.store(:local, "filler", "x".repeat(5 * 1024 * 1024 - used - 142))
}

test "a round that the browser had no room for is still on the sheet after a reload" {
  set_time_limit(120s)
  tab = begin_round()
  fill_storage(tab)
  tab.click("Save the round")
  expect tab.is_visible("Download them")
  tab.visit("/round")
  expect checks(tab) == ["118 Pa As expected", "–"]
}

test "a round leaves the saved sheet just when the log that took its place is saved" {
  set_time_limit(120s)
  tab = begin_round()
  fill_storage(tab)
  is_logged = each(true, false)
  click_all(
    tab,
    if is_logged { ["Save the round"] } else { ["Setup", "Load the example", "Replace"] },
  )
  tab.click("Round")
  expect tab.is_disabled("Save the round")

  // The next change saves the whole log, if there's room by then.
  has_room = each(false, true)
  if has_room { tab.store(:local, "filler", none) }
  tab.click("Setup")
  tab.type("Price of a kWh", "0.5")
  tab.click("Save the price")
  expect tab.is_visible("Download them") != has_room

  tab.visit("/round")
  expect tab.is_disabled("Save the round") == has_room
  if is_logged {
    tab.visit("/banks/2")
    expect cells(tab, 4).count(it => it == "118 Pa") == if has_room { 1 } else { 0 }
  }
}

fn add_bank_by_form(tab: BrowserTab, name: Str) {
  tab.click("Add a bank")
  save_form(tab, [("Name", name), ("Common flow (m³/h)", "3600"), ("Filter cells", "4")])
}

test "the line of a bank that was undone isn't given to the next bank" {
  tab = open_with(steady_logbook(), "/")
  other = open_tab("/round")
  add_bank_by_form(tab, "Roof")
  other.type("Pressure drop at Roof", "77")
  tab.click("Undo")
  add_bank_by_form(tab, "Cellar")
  expect other.value("Pressure drop at Cellar") == ""
}
