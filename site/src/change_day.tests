// A round on the day of a change, when a reading could be of either filter.
import test_tabs { BrowserTab, css }
import ./helpers { cells, open_with, six_cell_logbook }
import ./rules/fixtures { reading }
import ./rules/logbook { Logbook }

with test_tabs

// The filter was fitted on November 9, and read every four weeks until February 1.
fn nearly_spent() -> Logbook {
  six_cell_logbook(308, [
    reading(308, 100), reading(336, 125), reading(364, 155), reading(392, 195),
  ])
}

fn log_change_today(tab: BrowserTab) {
  tab.visit("/banks/2")
  tab.click("Log a change")
  tab.click("Save")
  tab.visit("/round")
}

fn enter(tab: BrowserTab, pressure: Str, flow: Str = "3600") {
  tab.type("Pressure drop at Supply", pressure)
  tab.type("Airflow at Supply", flow)
}

fn is_held_up(tab: BrowserTab) -> Bool {
  tab.is_disabled("Save the round") and tab.is_visible("Finish or clear the line for Supply.")
}

// Saves the round, and returns how many readings each filter has, with the newest first.
fn save_round(tab: BrowserTab) -> List<Text> {
  tab.click("Save the round")
  tab.visit("/banks/2")
  cells(tab, 4, table: "Filters")
}

test "a reading that's typed after the change was logged goes to the filter that's chosen" {
  (answer, counts, advice) = each<(Text, List<Text>, Text)>(
    ("Old filter", ["0", "5"], "Change Jun 14 – Jun 20"),
    ("New filter", ["1", "4"], "Change by Mar 1"),
  )
  tab = open_with(nearly_spent(), "/")
  log_change_today(tab)
  enter(tab, "255")
  expect is_held_up(tab)
  tab.click(answer)
  tab.reload()
  expect save_round(tab) == counts and tab.texts(css(".verdict h2")) == [advice]
  tab.click("Edit the reading of Mar 1")
  expect tab.is_checked("Taken before that day's change") == (answer == "Old filter")
}
