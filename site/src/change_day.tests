// A round on the day of a change, when a reading could be of either filter.
import clock { FakeClock }
import test_tabs { BrowserTab, css, open_tab, wait }
import ./helpers {
  checks, click_all, holdup, open_with, pick_day, reading_counts, save_round_and_open_supply,
  shown_day, six_cell_logbook, type_line,
}
import ./rules/fixtures { bag, filter_fitted, log_change, on, reading, supply, today }
import ./rules/logbook { Logbook }
import ./rules/plan { Limits }
import ./rules/plant { FilterType, Housing }

with test_tabs

fn nearly_spent() -> Logbook {
  six_cell_logbook(on("2026-11-09"), [
    reading(on("2026-11-09"), 100), reading(on("2026-12-07"), 125), reading(on("2027-01-04"), 155),
    reading(on("2027-02-01"), 195),
  ])
}

fn log_change_today(tab: BrowserTab) {
  tab.visit("/banks/2")
  tab.click("Log a change")
  tab.click("Save")
  tab.visit("/round")
}

const unanswered = "Finish or clear the line for Supply."

test "a reading that's typed after the change was logged goes to the filter that's chosen" {
  (answer, counts, advice) = each<(Text, List<Text>, Text)>(
    ("Old filter", ["0", "5"], "Change Jun 14 – Jun 20"),
    ("New filter", ["1", "4"], "Change by Mar 1"),
  )
  tab = open_with(nearly_spent(), "/")
  log_change_today(tab)
  type_line(tab, "Supply", "255", "3600")
  expect holdup(tab) == unanswered
  tab.click(answer)
  tab.reload()
  save_round_and_open_supply(tab)
  expect reading_counts(tab) == counts and tab.texts(css(".verdict h2")) == [advice]
  tab.click("Edit the reading of Mar 1")
  expect tab.is_checked("Taken before that day's change") == (answer == "Old filter")
}

fn is_asked(tab: BrowserTab) -> Bool {
  tab.is_visible("Old filter") and tab.is_visible("New filter")
}

fn chosen(tab: BrowserTab) -> List<Text> {
  answers: List<Text> = ["Old filter", "New filter"]
  answers.filter(it => tab.is_checked(it))
}

// The change was logged today, and the round hasn't been begun.
fn open_after_change() -> BrowserTab {
  var logbook = nearly_spent()
  log_change(edit logbook, today)
  open_with(logbook, "/round")
}

test "a change that's logged in the middle of a round asks too, until the day or the fan says not" {
  tab = open_with(nearly_spent(), "/round")
  type_line(tab, "Supply", "255", "3600")
  expect not is_asked(tab) and holdup(tab) is none
  log_change_today(tab)
  expect is_asked(tab) and holdup(tab) == unanswered
  tab.click("Old filter")
  expect chosen(tab) == ["Old filter"] and holdup(tab) is none
  pick_day(tab, "2027-02-28")
  expect not is_asked(tab) and holdup(tab) is none
  pick_day(tab, "2027-03-01")
  expect chosen(tab) == [] and holdup(tab) == unanswered
  tab.click("Fan stopped at Supply")
  save_round_and_open_supply(tab)
  expect reading_counts(tab) == ["1", "4"]
}

// The old filter's curve gives 243 Pa today. The new one borrows it, and so should be at 100 Pa.
test "the line is checked against the filter that's chosen" {
  tab = open_after_change()
  for (answer, pressure, check) in [
    ("Old filter", "240", "240 Pa As expected"),
    ("Old filter", "255", "255 Pa At the limit"),
    ("Old filter", "100", "Sudden drop"),
    ("New filter", "100", "100 Pa As expected"),
    ("New filter", "240", "240 Pa Higher than expected"),
  ] {
    tab.click(answer)
    type_line(tab, "Supply", pressure, "3600")
    expect checks(tab) == [check]
  }
}

test "each filter of an earlier day's change is checked by its own type" {
  var logbook = nearly_spent()
  limits = Limits { pressure: 150, weeks: 26 }
  log_change(edit logbook, on("2027-02-09"), type_id: logbook.add_type(FilterType {
    ..bag,
    name: "Pad",
    limits,
  }))

  log_change(edit logbook, on("2027-02-19"))
  tab = open_with(logbook, "/round")
  pick_day(tab, "2027-02-09")
  type_line(tab, "Supply", "205", "3600")
  for (answer, check) in [("Old filter", "As expected"), ("New filter", "At the limit")] {
    tab.click(answer)
    expect checks(tab) == ["205 Pa {check}"]
  }
}

test "a stopped fan goes to the new filter, whether ticked or typed, and whatever was chosen" {
  tab = open_after_change()
  type_line(tab, "Supply", "2", "3600")
  if each(false, true) { tab.click("Old filter") }
  if each(false, true) {
    tab.click("Fan stopped at Supply")
  } else {
    type_line(tab, "Supply", "2", "0")
  }

  expect chosen(tab) == [] and tab.is_disabled("Old filter")
  save_round_and_open_supply(tab)
  expect reading_counts(tab) == ["1", "4"]
}

test "a bank's first filter isn't a change, and a blank line needs no answer" {
  var logbook = nearly_spent()
  log_change(edit logbook, today)
  _ = logbook.add_bank(Housing { ..supply, name: "Attic" }, filter_fitted(today))
  tab = open_with(logbook, "/round")
  expect tab.count(css("[type=radio]")) == 2
  if each(false, true) { tab.click("Old filter") }
  type_line(tab, "Attic", "60", "3600")
  tab.click("Save the round")
  expect tab.is_visible("1 reading saved")
}

test "the answer comes back with a round that's undone, and isn't given to the next" {
  tab = open_after_change()
  type_line(tab, "Supply", "255", "3600")
  click_all(tab, ["Old filter", "Save the round", "Round"])
  expect chosen(tab) == []
  tab.click("Undo")
  expect chosen(tab) == ["Old filter"]
  save_round_and_open_supply(tab)
  expect reading_counts(tab) == ["0", "5"]
}

test "a change that another tab logs holds up the round, and both tabs share the answer" {
  tab = open_with(nearly_spent(), "/round")
  other = open_tab("/")
  type_line(tab, "Supply", "255", "3600")
  log_change_today(other)
  expect holdup(tab) == unanswered and holdup(other) == unanswered
  tab.click("New filter")
  other.click("Old filter")
  expect chosen(tab) == ["Old filter"]
  save_round_and_open_supply(tab)
  expect reading_counts(tab) == ["0", "5"]
  expect chosen(other) == []
}

test "an answer is ignored once its change has been deleted" {
  tab = open_after_change()
  type_line(tab, "Supply", "255", "3600")
  tab.click("Old filter")
  tab.visit("/banks/2")
  click_all(tab, ["Edit the change of Mar 1", "Delete", "Round"])
  expect not is_asked(tab)
  save_round_and_open_supply(tab)
  expect reading_counts(tab) == ["5"]
  expect tab.stored(:unsent, "logbook")?.contains(`"is_before_change":true`) == false
}

test "a round that was begun before there was such a question still opens" {
  tab = open_after_change()
  entry = `{"pressure":"255","flow":"3600","is_stopped":false}`
  tab.store(:local, "round", `{"day":"2027-03-01","entries":[[2,` + entry + `]]}`)
  tab.reload()
  expect tab.value("Pressure drop at Supply") == "255"
    and chosen(tab) == []
    and holdup(tab) == unanswered
}

type Move = reload | type_a_line | pick_other_day | pick_both_days | pass_midnight

// The bank has a change on each of three days. The clock starts at 23:59:50 on March 1.
test "an answer lasts as long as its round's day, and is never given to another day's change"
    with Clock = FakeClock { ms: 1_803_945_590_000 } {
  set_time_limit(120s)
  var logbook = nearly_spent()
  for number in today - 1..=today + 1 { log_change(edit logbook, number) }

  tab = open_with(logbook, "/round")
  tab.click("Old filter")
  var is_kept = true
  for move in [each(Move.all), each(Move.reload, :type_a_line, :pass_midnight)] {
    match move {
      :reload => tab.reload()
      :type_a_line => type_line(tab, "Supply", "2", "3600")
      :pick_other_day => pick_day(tab, "2027-02-28")
      :pick_both_days => for picked in ["2027-02-28", "2027-03-01"] { pick_day(tab, picked) }
      :pass_midnight => wait(2m)
    }

    if move == :pick_both_days or shown_day(tab) != "2027-03-01" { is_kept = false }
    expect chosen(tab) == if is_kept { ["Old filter"] } else { [] }
  }
}

test "the question fits a phone, with answers that a thumb can hit" {
  tab = open_after_change()
  tab.resize(320, 640)
  type_line(tab, "Supply", "255", "3600")
  expect not tab.overflows_horizontally(css("html"))
  answers = tab.bounding_boxes(css(".which-filter label"))
  expect answers.size == 2 and answers.all(it => it.height >= 40.0 and it.x + it.width <= 320.0)
}
