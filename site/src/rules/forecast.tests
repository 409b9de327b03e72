import ./fixtures {
  add_readings, bag, bag_id, day, log_change, logbook_with, reading, supply, supply_id,
}
import ./plant { FilterType, Housing }
import ./readings { CommonFlow, Exponent, Flow, Pascals, Reading, Tenths }
import ./suggestion { Urgency, suggestions_of }
import ./trend { Basis }

// These rise by a pascal a day, so they're cheapest at 141 days, and pass 250 Pa after 199.
fn steady() -> List<Reading> {
  [
    reading(0, 50.5), reading(14, 64.5), reading(28, 78.5), reading(42, 92.5), reading(56, 106.5),
    reading(70, 120.5),
  ]
}

fn forecast_on(logbook: Logbook, number: Int) -> Forecast {
  suggestions_of(logbook, day(number))[0].forecast
}

test "a bank's readings and prices lead to its cheapest week" {
  found = forecast_on(logbook_with(steady()), 70)
  expect found.basis == :settled and found.is_economic()
  expect found.own.day == day(141) and found.own.deadline == day(199)

  // The mean pressure is 121 Pa, at 3.65 a year for each, and a change costs 100.
  cycle = found.cycle else panic("there's a curve")
  expect cycle.cost.total().is_near(121.0 * 3.65 + 100.0 * 365.0 / 141.0, 0.01)
}

test "a change grows more urgent as its week and its deadline come" {
  (number, urgency) = each(
    (111, Urgency.later),
    (112, :soon),
    (139, :soon),
    (140, :this_week),
    (199, :this_week),
    (200, :overdue),
  )
  expect suggestions_of(logbook_with(steady()), day(number))[0].urgency(day(number)) == urgency
}

test "a reading at the limit is a deadline, whether converted, at a high flow or nearly blocked" {
  taken =
    each(reading(30, 62.5, flow: 1800), reading(30, 250, flow: 7200), reading(30, 250, flow: 300))
  found = forecast_on(logbook_with([reading(40, 260, flow: 300), taken]), 45)
  expect found.deadline == Deadline { age: 30, bound: :measured_limit }
}

// A bag's drop goes as the square of the flow, so each of these is just 250 Pa at 3600 m³/h.
test "a reading that converts to exactly the limit is a deadline, however the conversion rounds" {
  for step in 10..50 {
    (pressure, flow) = (Tenths.units(step * step), 72 * step)
    at_limit = forecast_on(logbook_with([reading(30, pressure, flow: flow)]), 30)
    expect at_limit.deadline == Deadline { age: 30, bound: :measured_limit }
    just_under = forecast_on(logbook_with([reading(30, pressure - 0.1, flow: flow)]), 30)
    expect just_under.deadline.bound == :max_age
  }
}

test "a slow fan's reading is held to the limit as if at a fifth, and alters no curve or cost" {
  without = forecast_on(logbook_with(steady()), 77)
  for flow in [1, 719] {
    at_limit = forecast_on(logbook_with(steady() + [reading(77, 10, flow: flow)]), 77)
    expect at_limit.deadline == Deadline { age: 77, bound: :measured_limit }
    expect at_limit.curve == without.curve and at_limit.cycle == without.cycle
    just_under = forecast_on(logbook_with(steady() + [reading(77, 9.9, flow: flow)]), 77)
    expect just_under.own == without.own
  }
}

// The same pressure with less air through it is a worse filter, so it can't be less urgent.
test "a reading that makes the change due does so at any slower flow too" (
  pressure: Pascals,
  flows: (Flow, Flow),
  common_flow: CommonFlow,
  exponent: Exponent,
) {
  (slow, fast) = (max(1, min(flows.0, flows.1)), max(1, max(flows.0, flows.1)))
  var logbook = logbook_with([])
  logbook.edit_housing(supply_id, Housing { ..supply, common_flow })
  logbook.edit_type(bag_id, FilterType { ..bag, exponent })
  if is_due_after(logbook, reading(30, pressure, flow: fast)) {
    expect is_due_after(logbook, reading(30, pressure, flow: slow))
  }
}

fn is_due_after(take logbook: Logbook, taken: Reading) -> Bool {
  add_readings(edit logbook, [taken])
  forecast_on(logbook, 30).own.last_day <= taken.day
}

test "a new filter borrows the last curve of its type, until its own is worse" {
  var logbook = logbook_with(steady())
  log_change(edit logbook, 100)
  expect forecast_on(logbook, 100).own.day == day(241)
  add_readings(edit logbook, [reading(100, 50), reading(107, 51)])
  expect forecast_on(logbook, 107).basis == :borrowed
  add_readings(edit logbook, [reading(114, 110)])
  expect forecast_on(logbook, 114).basis == :early
}

test "of two earlier curves, it's the later that's borrowed" {
  var logbook = logbook_with(steady() + [101, 110, 120, 130].map(number => reading(number, 70)))
  for number in [100, 200] { log_change(edit logbook, number) }

  expect forecast_on(logbook, 200).own.day == day(564)
}

test "a curve is settled by four readings over four weeks" {
  for (days, basis) in [([0, 9, 18, 28], Basis.settled), ([0, 9, 18, 27], :early)] {
    expect forecast_on(logbook_with(days.map(number => reading(number, 70))), 30).basis == basis
  }

  expect forecast_on(logbook_with(steady()[..3]), 30).basis == :early
}

test "a filter of another type borrows nothing, and is planned by its age" {
  var logbook = logbook_with(steady())
  other = logbook.add_type(FilterType { ..bag, name: "V-bank" })
  log_change(edit logbook, 100, type_id: other)
  found = forecast_on(logbook, 100)
  expect found.basis == :no_curve and found.cycle is none and found.own.day == day(464)
}

test "a filter that's over its limit when it's new is due at once, and has no yearly cost" {
  found = forecast_on(logbook_with([reading(3, 300), reading(9, 301)]), 9)
  expect found.own.last_day == day(0) and found.cycle is none
}

test "readings with the fan stopped change no forecast" (
  running: List<(u8, Pascals, Flow)>,
  stopped: List<(u8, Pascals)>,
  today: u8,
) {
  var logbook = logbook_with(steady() + running.map(it => reading(it.0, it.1, flow: it.2)))
  before = forecast_on(logbook, today)
  add_readings(edit logbook, stopped.map(it => reading(it.0, it.1, flow: 0)))
  after = forecast_on(logbook, today)
  expect after.curve == before.curve and after.own == before.own
}

// Any day would be the cheapest of costs that aren't numbers, so the claims rely on this.
test "any readings give costs that can be compared" (taken: List<(u8, Pascals, Flow)>) {
  found = forecast_on(logbook_with(taken.map(it => reading(it.0, it.1, flow: it.2))), 0)
  expect found.costs.all(cost => cost.total().is_finite() and cost.total() > 0.0)
}

// The claim of this leaves out a curve that has been lifted, whose rounding is hard to follow.
test "no filter is kept until its own curve is over the limit" (taken: List<(u8, u8)>) {
  var logbook = logbook_with(steady())
  log_change(edit logbook, 100)
  add_readings(
    edit logbook,
    taken.map(it => reading(100 + it.0 % 40, Tenths.units(400 + 5 * Int(it.1)))),
  )
  found = forecast_on(logbook, 140)
  own = found.loading.curve else return
  last_age = found.age_on(found.own.last_day)
  expect last_age == 0 or own.at(last_age) <= 250.0
}
