import test_tabs { BrowserTab, css }
import ../helpers { cards, open_with, six_cell_logbook, stats, steady_logbook }
import ../rules/fixtures {
  add_readings, bag, bag_id, day, filter_fitted, final, log_change, on, read_every, reading,
  six_cell_supply, supply,
}
import ../rules/history { Filter }
import ../rules/logbook { Logbook }
import ../rules/plant { FilterType, Handler, Grade, Housing }
import ../rules/readings { Pascals, Reading }

with test_tabs

// Four readings of one pressure, from this day on.
fn level_readings(first: Int, pressure: Pascals, days_apart: Int = 10) -> List<Reading> {
  List.filled_by(4, count => reading(first + count * days_apart, pressure))
}

// "Attic" has twice the cells of "Supply", and runs half the hours. Its V-bank stays at 100 Pa.
fn with_attic(grade: Grade) -> Logbook {
  var logbook = steady_logbook()
  type_id =
    logbook.add_type(FilterType { ..bag, name: "V-bank", grade, cell_price: 86, exponent: 1 })
  attic = Housing { ..supply, name: "Attic", cells: 4, weekly_hours: 84 }
  bank_id = logbook.add_bank(attic, filter_fitted(on("2026-11-01"), type_id: type_id))
  add_readings(edit logbook, level_readings(on("2026-11-01"), 100), bank_id: bank_id)
  logbook
}

// In the attic a pascal costs 1.825 a year. A bag there would begin at 12.6 Pa and gain 1/16 Pa a
// day, so it lasts all 364 days, at a mean of 23.98 Pa. In "Supply", a V-bank would be at 200 Pa.
test "a type that a bank hasn't tried is scaled from one that has" {
  tab = open_with(with_attic(:epm1), "/compare")
  expect tab.texts(css("h2")) == ["Attic", "Supply"]
  expect tab.texts(css(".name")) == ["Bag", "V-bank Fitted", "Bag Fitted", "V-bank"]
  expect tab.texts(css(".cost")) == ["€224", "€548", "€700", "€923"]
  expect tab.texts(css(".parts"))[0] == "€44 + €180"
  expect tab.texts(css(".evidence"))[0] == "Every 52 weeks, from 1 filter elsewhere"
  expect tab.texts(css(".finding"))
    == ["Bag might save €323 a year.", "The fitted type is the cheapest."]
  expect tab.texts(css(".total")) == ["Switching could save €323 a year."]

  bar = css("article:first-child .estimated .key-electricity")
  expect tab.attribute(bar, "style")?.contains(" 8%") == true
}

test "a coarser filter is never offered, however cheap it is" {
  tab = open_with(with_attic(:hepa), "/compare")
  expect tab.texts(css(".name")) == ["Bag Fitted", "V-bank Fitted"]
}

// The earlier bag stayed at 100 Pa, which costs 365 + 100.27, and the present one costs 700.15.
test "a type's cost is the mean over its filters in that bank" {
  var logbook = steady_logbook()
  log_change(edit logbook, on("2026-11-01"))
  add_readings(edit logbook, level_readings(on("2026-11-01"), 100))
  tab = open_with(logbook, "/compare")
  expect tab.texts(css(".cost, .evidence")) == ["€583", "Every 36 weeks, from 2 filters here"]
}

test "a bank's own filters count before another's" {
  var logbook = with_attic(:epm1)
  log_change(edit logbook, on("2026-11-01"), type_id: 3)
  add_readings(edit logbook, level_readings(on("2026-11-01"), 60))
  expect open_with(logbook, "/compare").is_visible("V-bank would save €289 a year.")
}

// Four bags at 100 Pa cost 465.27 each, and the present one 700.15. The oldest was at 200 Pa.
test "only the five latest filters count" {
  var logbook = steady_logbook()
  for count in 0..5 {
    start = on("2026-01-05") + 50 * count
    log_change(edit logbook, start)
    pressure: Pascals = if count == 0 { 200 } else { 100 }
    add_readings(edit logbook, level_readings(start, pressure))
  }

  expect open_with(logbook, "/compare").texts(css(".cost")) == ["€512"]
}

// A filter's readings are at the common flow, `days_apart` from the day of its fitting on.
data Served { type_id: Int, fitted: Int, days_apart: Int, read: List<Pascals> }

// A Pleat is the same as a Bag, at 60 a cell.
const pleat_id = 2

// The first bank has this `housing`. If there are filters for it, the second is "Other".
fn open_banks(
  at_first: [Served],
  housing: Housing = final,
  at_other: [Served] = [],
  other: Housing = final,
) -> BrowserTab {
  var logbook = Logbook()
  _ = logbook.add_type(FilterType { ..bag, exponent: 1.3 })
  _ = logbook.add_type(FilterType { ..bag, name: "Pleat", cell_price: 60, exponent: 1.3 })
  add_past(edit logbook, housing, at_first)
  add_past(edit logbook, Housing { ..other, name: "Other" }, at_other)
  open_with(logbook, "/compare")
}

fn add_past(edit logbook: Logbook, housing: Housing, past: [Served]) {
  filters = past.map(it => Filter { fitted: day(it.fitted), type_id: it.type_id })
  id = logbook.add_bank(housing, filters.first() else return)
  for at, served in past {
    if at > 0 {
      logbook.edit_history(id, history => history.fit(filters[at]))
    }

    service = read_every(served.days_apart, served.fitted, served.read)
    add_readings(edit logbook, service.readings(housing.common_flow), bank_id: id)
  }
}

// A filter that read the same four times, a fortnight apart.
fn level(type_id: Int, fitted: Int, pressure: Pascals) -> Served {
  Served { type_id, fitted, days_apart: 14, read: List.filled(4, pressure) }
}

fn listed(tab: BrowserTab) -> List<Text> { tab.texts(css(".name, .cost, .failures")) }

fn findings(tab: BrowserTab) -> List<Text> { tab.texts(css(".total, .finding")) }

test "a type with a filter that failed is marked, listed later and not advised, however cheap" {
  tab = open_banks(
    [
      level(bag_id, on("2026-05-05"), 300),
      level(bag_id, on("2026-08-13"), 100),
      level(pleat_id, on("2026-11-21"), 100),
    ],
    housing: six_cell_supply,
  )
  expect findings(tab) == ["The fitted type is the cheapest of those with no failed filter."]
  expect listed(tab)
    == ["Pleat Fitted", "€782", "Bag", "€662", "1 of 2 filters wouldn't last a week"]
}

test "a type whose filters all failed is unsuitable, and needs no more readings" {
  tab = open_banks([level(bag_id, on("2026-11-21"), 300)], housing: six_cell_supply)
  expect findings(tab) == ["There's no other type of this grade to compare yet."]
  expect listed(tab) == ["Bag Fitted", "Unsuitable", "1 of 1 filter wouldn't last a week"]
}

// A Bag costs 662 at 100 Pa and 983 at 200, and a Pleat 782 at 100.
test "a fitted type that has failed gives way to a sound one, with a saving only if there is one" {
  no_saving: List<Text> = ["Pleat is the cheapest of those with no failed filter."]
  (pressure, cost, wanted) = each<(Pascals, Text, List<Text>)>(
    (100, "€662", no_saving),
    (200, "€983", ["Switching could save €201 a year.", "Pleat would save €201 a year."]),
    (300, "Unsuitable", no_saving),
  )
  tab = open_banks(
    [
      level(bag_id, on("2026-05-05"), 300),
      level(pleat_id, on("2026-08-13"), 100),
      level(bag_id, on("2026-11-21"), pressure),
    ],
    housing: six_cell_supply,
  )
  expect findings(tab) == wanted and tab.texts(css(".cost")) == ["€782", cost]
}

test "no type is advised if each has failed, and the dearest fills its bar wherever it's listed" {
  tab = open_banks(
    [
      level(bag_id, on("2026-05-05"), 300),
      level(pleat_id, on("2026-08-13"), 300),
      level(pleat_id, on("2026-11-21"), 100),
    ],
    housing: six_cell_supply,
  )
  expect findings(tab) == ["Each of these has a failed filter, so none is advised."]
  expect tab.texts(css(".name, .cost")) == ["Pleat Fitted", "€782", "Bag", "Unsuitable"]
  expect tab.attribute(css(".bar .key-electricity"), "style")?.contains(" 41%") == true
}

// At 200 Pa in the attic, a V-bank would be at 400 Pa in "Supply".
test "a type is marked if it would fail here, going by another bank" {
  var logbook = with_attic(:epm1)
  logbook.edit_history(4, history => history.fit(filter_fitted(on("2026-12-11"), type_id: 3)))
  add_readings(edit logbook, level_readings(on("2026-12-11"), 200), bank_id: 4)
  tab = open_with(logbook, "/compare")
  expect tab.texts(css("h2")) == ["Attic", "Supply"]
  expect tab.texts(css("article:last-child :is(.cost, .failures)"))
    == ["€700", "€923", "1 of 2 filters wouldn't last a week"]
  expect tab.count(css(".failures")) == 1
}

// 75 Pa costs just as much in a year as 40.04 more for each cell does.
test "a type that costs just what the fitted one does saves nothing, however the sums round" {
  var logbook =
    six_cell_logbook(on("2026-05-05"), level_readings(on("2026-05-05"), 175, days_apart: 14))
  twin_id = logbook.add_type(FilterType { ..bag, name: "Twin", cell_price: 80.04, exponent: 1.3 })
  log_change(edit logbook, on("2026-08-13"), type_id: twin_id)
  add_readings(edit logbook, level_readings(on("2026-08-13"), 100, days_apart: 14))
  if each(false, true) { log_change(edit logbook, on("2026-11-21")) }
  expect findings(open_with(logbook, "/compare")) == ["The fitted type is the cheapest."]
}

// Labor of 20 and a shutdown of 100 cost what labor of 120 does.
test "a shutdown counts as labor, in the comparison, on the overview and on the bank's screen" {
  var handled = steady_logbook(), laborious = steady_logbook()
  handler_id = handled.add_handler(Handler { name: "AHU", shutdown_cost: 100 })
  handled.edit_housing(2, Housing { ..supply, handler_id })
  laborious.edit_housing(2, Housing { ..supply, labor: 120 })

  // At 199 days a year costs 547.14 + 366.83, and the limit allows no more.
  tab = open_with(each(handled, laborious), "/compare")
  expect tab.texts(css(".cost, .parts")) == ["€914", "€547 + €367"]
  tab.click("Banks")
  expect stats(tab)[2..] == ["€914", "€0"]
  tab.click("Supply")
  expect stats(tab)[2..] == ["28 weeks", "€914"]
  expect tab.is_visible("Change Jul 5 – Jul 8")
}

const usual_bag = Served {
  type_id: bag_id,
  fitted: on("2026-10-12"),
  days_apart: 28,
  read: [90, 100, 111, 123, 137, 152],
}

const good_pleat = Served {
  type_id: pleat_id,
  fitted: on("2026-04-20"),
  days_apart: 28,
  read: [70, 74, 78, 82, 86, 90],
}

fn blocked_pleat(fitted: Int, after: Int) -> Served {
  Served { type_id: pleat_id, fitted, days_apart: after, read: [80, 300] }
}

const fitted_is_soundest = "The fitted type is the cheapest of those with no failed filter."

test "filters that went over the limit in days count against their type, with only two readings" {
  blocked =
    [on("2026-09-14"), on("2026-09-21"), on("2026-09-28")].map(fitted => blocked_pleat(fitted, 4))
  tab = open_banks([good_pleat] + blocked + [usual_bag])
  expect listed(tab)
    == ["Bag Fitted", "€2,974", "Pleat", "€2,174", "3 of 4 filters wouldn't last a week"]
  expect findings(tab) == [fitted_is_soundest]
}

test "a filter at its limit on its seventh day has failed, and one on its eighth isn't judged" {
  failed = open_banks([good_pleat, blocked_pleat(on("2026-09-14"), 7), usual_bag])
  expect failed.texts(css(".failures")) == ["1 of 2 filters wouldn't last a week"]
  expect findings(failed) == [fitted_is_soundest]
  unjudged = open_banks([good_pleat, blocked_pleat(on("2026-09-14"), 8), usual_bag])
  expect unjudged.count(css(".failures")) == 0
  expect findings(unjudged)[1] == "Pleat would save €800 a year."
}

// At 300 Pa in "Final", a Pleat would be at 15 Pa behind ten times the cells.
test "a filter that failed in days counts as failed in a bank that goes by it, however gentle" {
  (unread_bag, roomy) = (Served { ..usual_bag, read: [] }, Housing { ..final, cells: 60 })
  tab = open_banks(
    [good_pleat, blocked_pleat(on("2026-09-14"), 4)],
    at_other: [unread_bag],
    other: roomy,
  )
  expect tab.texts(css(".failures")) == List.filled(2, Text("1 of 2 filters wouldn't last a week"))
}

const leaking_pleat = Served {
  type_id: pleat_id,
  fitted: on("2026-11-23"),
  days_apart: 14,
  read: [100, 90, 80, 70, 60, 50, 45, 40],
}

const no_other_type = "There's no other type of this grade to compare yet."
const has_fallen = "The fitted type has no cost, because its pressure has fallen."

test "a filter whose pressure has fallen gives its type no cost in any bank, and its card is as before" {
  tab = open_banks([leaking_pleat], at_other: [usual_bag])
  expect listed(tab) == ["Bag", "€2,974", "Bag Fitted", "€2,974"]
  expect findings(tab) == [has_fallen, no_other_type]
  expect cards(tab)[1] == "Final, Change Nov 22, Maximum age"
  expect tab.has_text(css(".bank .alert"), "The pressure has fallen since the first reading.")
}

test "a filter whose pressure fell is still left out once it's removed" {
  tab = open_banks([Served { ..leaking_pleat, fitted: on("2026-06-29") }, usual_bag])
  expect listed(tab) == ["Bag Fitted", "€2,974"] and findings(tab) == [no_other_type]
}

test "more readings are only asked for if it isn't a fall that leaves the fitted type with no cost" {
  in_another = "The fitted type has no cost, because its pressure has fallen in another filter."
  too_few = "The fitted type has no cost yet. That takes 4 readings over 4 weeks."
  (brief, unread) =
    (Served { ..leaking_pleat, read: [100, 70] }, Served { ..leaking_pleat, read: [] })
  (at_final, at_other, wanted) = each<(List<Served>, List<Served>, Text)>(
    ([brief], [], has_fallen),
    ([Served { ..leaking_pleat, fitted: on("2026-06-29") }, unread], [], in_another),
    ([unread], [leaking_pleat], in_another),
    ([unread], [brief], too_few),
    ([unread], [Served { ..leaking_pleat, type_id: bag_id }], too_few),
    ([good_pleat, leaking_pleat], [], no_other_type),
  )
  expect findings(open_banks(at_final, at_other: at_other))[0] == wanted
}
