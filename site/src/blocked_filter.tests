// A filter that lets too little air through for its reading to count.
import test_tabs { BrowserTab, css }
import ./helpers {
  cells, checks, click_all, open_with, save_round_and_open_supply, six_cell_logbook, stats,
  type_line,
}
import ./rules/fixtures { on, reading }
import ./rules/logbook { Logbook }

with test_tabs

fn young_filter() -> Logbook {
  six_cell_logbook(on("2027-02-01"), [reading(on("2027-02-01"), 60), reading(on("2027-02-15"), 65)])
}

fn advice(tab: BrowserTab) -> Text { tab.texts(css(".verdict h2"))[0] }

const as_before = "Change Oct 4 – Oct 8"

// At a fifth of the common flow, 30.9 Pa would convert to 250.4, and 30.8 Pa to 249.6.
test "a slow fan's reading makes the change due if it would at a fifth, and stays out of the curve" {
  (pressure, check, wanted) = each(
    ("200", "At the limit, with little air", "Change by Mar 1"),
    ("30.9", "At the limit, with little air", "Change by Mar 1"),
    ("30.8", "Fan too slow, so not in the curve", as_before),
  )
  tab = open_with(young_filter(), "/round")
  type_line(tab, "Supply", pressure, "700")
  expect checks(tab) == [check]
  save_round_and_open_supply(tab)
  expect advice(tab) == wanted and cells(tab, 4)[0] == "Fan too slow"
  expect stats(tab)[0] == "70 Pa"
}

test "it makes nothing due once it's set aside, or with the fan stopped" {
  is_stopped = each(false, true)
  tab = open_with(young_filter(), "/round")
  type_line(tab, "Supply", "200", if is_stopped { "0" } else { "700" })
  save_round_and_open_supply(tab)
  if not is_stopped {
    click_all(tab, ["Edit the reading of Mar 1", "Set it aside, as not to be trusted", "Save"])
  }

  expect advice(tab) == as_before
}
