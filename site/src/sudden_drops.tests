// A sudden drop, as each screen shows it.
import test_tabs { BrowserTab, css }
import ./helpers {
  cells, checks, click_all, drop_warning, edit_row, open_with, save_form, stats, type_line,
  warnings,
}
import ./rules/fixtures { add_readings, filter_fitted, log_change, on, reading, today }
import ./rules/logbook { Logbook }
import ./rules/plan { Limits }
import ./rules/plant { FilterType, Housing }
import ./rules/readings { Pascals, Reading, Tenths }

with test_tabs

fn at_full_flow(number: Int, pressure: Pascals) -> Reading { reading(number, pressure, flow: 5400) }

// The filter has been read every 28 days since it was fitted. It rose from 255 to 425 Pa by
// February 1.
fn cleanroom(added: [Reading]) -> Logbook {
  var logbook = Logbook()
  type_id = logbook.add_type(FilterType {
    name: "HEPA",
    grade: :hepa,
    cell_price: 640,
    limits: Limits { pressure: 450, weeks: 208 },
    exponent: 1.05,
  })

  housing = Housing { name: "Cleanroom", cells: 3, common_flow: 5400, labor: 450 }
  fitted = on("2025-10-13")
  _ = logbook.add_bank(housing, filter_fitted(fitted, type_id: type_id))
  good =
    List.filled_by(18, count => at_full_flow(fitted + 28 * count, Tenths.units(2550 + 100 * count)))
  add_readings(edit logbook, good + added)
  logbook
}

// The advice, the pressure today and the yearly cost, on which the card and the screen have to
// agree.
fn figures(tab: BrowserTab) -> List<Text> {
  tab.visit("/")
  on_card = tab.texts(css(".advice strong")) + tab.texts(css(".pressure strong"))
  shown = on_card + [stats(tab)[2]]
  tab.visit("/banks/2")
  expect tab.texts(css(".verdict h2")) + [stats(tab)[0], stats(tab)[3]] == shown
  shown
}

const as_before: List<Text> = ["Change Apr 12", "435 Pa", "€3,283"]

test "eighteen good readings leave the filter six weeks" {
  tab = open_with(cleanroom([]), "/")
  expect figures(tab) == as_before and warnings(tab) == []
}

test "43.5 Pa for 435 doesn't put the change off, and counts once it's corrected" {
  tab = open_with(cleanroom([]), "/round")
  type_line(tab, "Cleanroom", "43.5", "5400")
  expect checks(tab) == ["Sudden drop"]
  tab.click("Save the round")
  expect figures(tab) == as_before and warnings(tab) == [drop_warning]
  expect tab.has_text(css(".basis"), "Fitted to 18 of 19 readings")
  expect cells(tab, 4)[..2] == ["Sudden drop", "425 Pa"]
  expect cells(tab, 5, table: "Filters") == ["425 Pa"]
  expect tab.count(css(".converted")) == 18
  expect tab.attribute(css(".left-out"), "data-tip") == "Mar 1: 43.5 Pa at 5,400 m³/h. Sudden drop"

  tab.click("Setup")
  tab.click("Readings as CSV")
  expect tab.downloads()[0].text().lines()[19]
    == "Cleanroom,HEPA,2025-10-13,2027-03-01,43.5,5400,,Sudden drop,"

  tab.visit("/banks/2")
  tab.click("Edit the reading of Mar 1")
  save_form(tab, [("Pressure drop (Pa)", "435")])
  expect cells(tab, 4)[0] == "435 Pa" and tab.has_text(css(".basis"), "Fitted to 19 of 19 readings")
  expect warnings(tab) == []
}

test "34.5 Pa for 345 in the middle of a life changes no figure" {
  var logbook = cleanroom([])
  logbook.edit_history(2, history => {
    history.correct_reading(history.choose(0, 9), at_full_flow(on("2026-06-22"), 34.5))
  })

  tab = open_with(logbook, "/compare")
  costs = tab.texts(css(".cost"))
  expect figures(tab) == as_before and warnings(tab) == []
  expect costs == ["€3,283"]
  expect cells(tab, 4)[7..] == ["355 Pa", "Sudden drop", "335 Pa"]
}

test "311.2 Pa is under three quarters of 415 and of 425" {
  tab = open_with(cleanroom([at_full_flow(today, 311.2)]), "/")
  expect figures(tab) == as_before
    and cells(tab, 4)[0] == "Sudden drop"
    and warnings(tab) == [drop_warning]
}

test "311.3 Pa isn't under three quarters of 415, so it counts" {
  tab = open_with(cleanroom([at_full_flow(today, 311.3)]), "/")
  expect figures(tab)[..2] == ["Change May 31", "416 Pa"] and cells(tab, 4)[0] == "311 Pa"
  expect warnings(tab) == []
}

test "the readings since a change that nobody logged count once it's logged" {
  added = [
    at_full_flow(on("2027-02-15"), 255),
    at_full_flow(on("2027-02-22"), 257),
    at_full_flow(today, 260),
  ]
  tab = open_with(cleanroom(added), "/")
  expect figures(tab) == as_before and warnings(tab) == [drop_warning]
  expect cells(tab, 4)[..4] == ["Sudden drop", "Sudden drop", "Sudden drop", "425 Pa"]
  tab.click("Log a change")
  save_form(tab, [("Fitted on", "2027-02-10")])
  expect cells(tab, 4)[..4] == ["260 Pa", "257 Pa", "255 Pa", "425 Pa"]
  expect figures(tab)[1] == "260 Pa" and warnings(tab) == []
}

test "readings with the fan stopped neither hide a sudden drop nor are one" {
  added = [
    reading(on("2027-02-15"), 2, flow: 0),
    at_full_flow(on("2027-02-22"), 43.5),
    reading(today, 2, flow: 0),
  ]
  tab = open_with(cleanroom(added), "/")
  expect figures(tab) == as_before and warnings(tab) == [drop_warning]
  expect cells(tab, 4)[..3] == ["Fan stopped", "Sudden drop", "Fan stopped"]
}

test "a sudden drop whose gauge showed the limit still makes the change due" {
  tab = open_with(cleanroom([]), "/round")
  type_line(tab, "Cleanroom", "455", "54000")
  expect checks(tab) == ["Sudden drop At the limit"]
  tab.click("Save the round")
  expect figures(tab) == ["Change by Mar 1", "435 Pa", "€3,283"]
  expect cells(tab, 4)[0] == "Sudden drop" and warnings(tab) == [drop_warning]
}

// 230 Pa is a sudden drop after 335 and 345, but not after 265 and 275.
test "a round of an earlier day is judged by the readings before that day" {
  var logbook = cleanroom([])
  is_changed = each(false, true)
  if is_changed { log_change(edit logbook, on("2027-02-10")) }
  tab = open_with(logbook, "/round")
  tab.type("Day of the round", "2026-06-29")
  type_line(tab, "Cleanroom", "230", "5400")
  expect checks(tab)[0]
    == if is_changed { "Sudden drop for an earlier filter" } else { "Sudden drop" }
  tab.type("Day of the round", "2025-12-15")
  type_line(tab, "Cleanroom", "230", "5400")
  expect checks(tab)[0]
    == if is_changed { "Goes to an earlier filter" } else { "230 Pa Lower than expected" }
}

test "two falsely high readings shut out those after them, until one is set aside" {
  added = [
    at_full_flow(on("2027-02-15"), 4300),
    at_full_flow(on("2027-02-22"), 4320),
    at_full_flow(today, 435),
  ]
  tab = open_with(cleanroom(added), "/banks/2")
  expect cells(tab, 4)[..3] == ["Sudden drop", "4,320 Pa", "4,300 Pa"]
  tab.click("Edit the reading of Feb 22")
  tab.click("Set it aside, as not to be trusted")
  tab.click("Save")
  expect cells(tab, 4)[..3] == ["435 Pa", "Set aside", "4,300 Pa"]
}

test "the warning goes when the reading is deleted or set aside, or its filter is taken out" {
  tab = open_with(cleanroom([at_full_flow(today, 43.5)]), "/banks/2")
  expect tab.is_visible(drop_warning)
  click_all(
    tab,
    each<List<Text>>(
      ["Edit the reading of Mar 1", "Delete"],
      ["Edit the reading of Mar 1", "Set it aside, as not to be trusted", "Save"],
      ["Log a change", "Save"],
    ),
  )
  expect not tab.is_visible(drop_warning) and warnings(tab) == []
}

test "deleting the second of two like slips clears the warning" {
  added = [at_full_flow(today, 43.5), at_full_flow(today, 435), at_full_flow(today, 43.5)]
  tab = open_with(cleanroom(added), "/")
  expect warnings(tab) == [drop_warning]
  edit_row(tab, 1)
  tab.click("Delete")
  expect cells(tab, 4)[..3] == ["435 Pa", "Sudden drop", "425 Pa"] and warnings(tab) == []
}
