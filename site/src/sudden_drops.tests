// A sudden drop, as each screen shows it.
import test_tabs { BrowserTab, css }
import ./helpers { open_with }
import ./rules/fixtures { add_readings, day, reading }
import ./rules/history { Filter }
import ./rules/logbook { Logbook }
import ./rules/plan { Limits }
import ./rules/plant { FilterType, Housing }
import ./rules/readings { Pascals, Reading, Tenths }

with test_tabs

fn at_full_flow(number: Int, pressure: Pascals) -> Reading { reading(number, pressure, flow: 5400) }

// The filter was fitted on October 13, 2025, and has been read every 28 days since then. It rose
// from 255 to 425 Pa by February 1, which is day 392. Today is day 420.
fn cleanroom(added: [Reading]) -> Logbook {
  var logbook = Logbook()
  type_id = logbook.add_type(FilterType {
    name: "HEPA",
    grade: :hepa,
    cell_price: 640,
    limits: Limits { pressure: 450, weeks: 208 },
    exponent: 1.05,
  })

  housing = Housing { name: "Cleanroom", cells: 3, common_flow: 5400, labor: 450 }
  _ = logbook.add_bank(housing, Filter { fitted: day(-84), type_id })
  good =
    List.filled_by(18, count => at_full_flow(28 * count - 84, Tenths.units(2550 + 100 * count)))
  add_readings(edit logbook, good + added)
  logbook
}

// The advice, the pressure today and the yearly cost, on which the card and the screen have to
// agree.
fn figures(tab: BrowserTab) -> List<Text> {
  tab.visit("/")
  on_card = tab.texts(css(".advice strong")) + tab.texts(css(".pressure strong"))
  shown = on_card + [tab.texts(css(".stats dt + dd"))[2]]
  tab.visit("/banks/2")
  stats = tab.texts(css(".stats dt + dd"))
  expect tab.texts(css(".verdict h2")) + [stats[0], stats[3]] == shown
  shown
}

const as_before: List<Text> = ["Change Apr 12", "435 Pa", "€3,283"]

test "eighteen good readings leave the filter six weeks" {
  expect figures(open_with(cleanroom([]), "/")) == as_before
}

test "43.5 Pa for 435 doesn't put the change off" {
  tab = open_with(cleanroom([at_full_flow(420, 43.5)]), "/")
  expect figures(tab) == as_before
  expect tab.has_text(css(".basis"), "Fitted to 18 of 19 readings")
}

test "34.5 Pa for 345 in the middle of a life changes no figure" {
  var logbook = cleanroom([])
  logbook.edit_history(2, history => {
    history.correct_reading(at_full_flow(168, 345), at_full_flow(168, 34.5))
  })

  tab = open_with(logbook, "/compare")
  costs = tab.texts(css(".cost"))
  expect figures(tab) == as_before
  expect costs == ["€3,283"]
}
