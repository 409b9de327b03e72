// Values that the tests of several rules share.
import time { Date }
import ./history { Filter }
import ./logbook { Logbook }
import ./plan { Limits }
import ./plant { FilterType, Handler, Housing, Money, Tariff }
import ./readings { Day, Flow, Pascals, Reading }

// Tests give a day by its number. Day 0 is Monday, January 5, 2026. Most of the rules' tests fit
// their filter then, so the number is its age. Where the date matters, write it with `on`.
pub fn day(number: Int) -> Day {
  Date { year: 2026, month: 1, day: 5 }.plus_days(number) else panic("that's a date")
}

// The number of a day that's written as 2027-03-08.
pub fn on(date: Str) -> Int {
  time.days_between(day(0), Date.parse(date) else panic("that's a date"))
}

// The Monday on which a test's clock starts.
pub const today = on("2027-03-01")

pub fn reading(number: Int, pressure: Pascals, flow: Flow = 3600) -> Reading {
  Reading { day: day(number), pressure, flow }
}

pub const bag = FilterType {
  name: "Bag",
  grade: :epm1,
  cell_price: 40,
  limits: Limits { pressure: 250, weeks: 52 },
  exponent: 2,
}

// With bags, a change costs 100. At 0.25 for a kWh, a pascal costs 0.01 for a day.
pub const supply = Housing { name: "Supply", cells: 2, common_flow: 3600, labor: 20 }

pub const six_cell_supply = Housing { ..supply, cells: 6, labor: 100 }

pub const bag_id = 1
pub const supply_id = 2

pub fn filter_fitted(number: Int, type_id: Int = bag_id) -> Filter {
  Filter { fitted: day(number), type_id }
}

// One bank, whose bags were fitted on day 0.
pub fn logbook_with(readings: [Reading]) -> Logbook {
  var logbook = Logbook()
  logbook.tariff = Tariff { kwh_price: 0.25 }
  type_id = logbook.add_type(bag)
  _ = logbook.add_bank(supply, Filter { fitted: day(0), type_id })
  add_readings(edit logbook, readings)
  logbook
}

pub fn add_readings(edit logbook: Logbook, readings: [Reading], bank_id: Int = supply_id) {
  for taken in readings {
    logbook.edit_history(bank_id, history => history.add_reading(taken))
  }
}

pub fn log_change(edit logbook: Logbook, number: Int, type_id: Int = bag_id) {
  logbook.edit_history(supply_id, history => history.fit(Filter { fitted: day(number), type_id }))
}

pub const pre_type_id = 1
pub const final_type_id = 2
pub const pre_id = 3
pub const final_id = 4
pub const ahu_id = 5

pub const pre = Housing { name: "Pre", cells: 6, common_flow: 20_000, labor: 100 }
pub const final = Housing { ..pre, name: "Final" }

// The day on which a filter was fitted, and its readings at the common flow.
pub data Service { fitted: Int, read: List<(Int, Pascals)> = [] }

pub fn Service.readings(self, common_flow: Flow) -> List<Reading> {
  @read.map(it => reading(it.0, it.1, flow: common_flow))
}

// A filter that's read at even intervals, from the day of its fitting on.
pub fn read_every(days: Int, fitted: Int, pressures: [Pascals]) -> Service {
  Service {
    fitted,
    read: List.filled_by(pressures.size, at => (fitted + at * days, pressures[at])),
  }
}

// Adds a bank with its first filter, and returns its id.
pub fn add_bank(
  edit logbook: Logbook,
  housing: Housing,
  first: Service,
  type_id: Int = bag_id,
) -> Int {
  id = logbook.add_bank(housing, Filter { fitted: day(first.fitted), type_id })
  add_readings(edit logbook, first.readings(housing.common_flow), bank_id: id)
  id
}

// A filter that was read on the day of its fitting, and again today.
pub fn read_twice(fitted: Int, first: Pascals, latest: Pascals) -> Service {
  Service { fitted, read: [(fitted, first), (today, latest)] }
}

pub const pre_service = read_twice(on("2026-12-07"), 60, 105)
pub const final_service = read_twice(on("2026-10-12"), 90, 140)

// Pre's last day under the limit was February 19.
pub const overdue_pre = Service {
  fitted: on("2026-12-07"),
  read: [(on("2026-12-07"), 60), (on("2027-02-22"), 155)],
}

// The bank "Pre" with a Panel and "Final" with a Bag, at 0.22 for a kWh. Neither has a handler.
pub fn two_banks(at_pre: Service = pre_service, at_final: Service = final_service) -> Logbook {
  var logbook = Logbook()
  limits = Limits { pressure: 150, weeks: 26 }
  _ = logbook.add_type(FilterType {
    name: "Panel",
    grade: :coarse,
    cell_price: 10,
    limits,
    exponent: 1.7,
  })

  _ = logbook.add_type(FilterType { ..bag, exponent: 1.3 })
  _ = add_bank(edit logbook, pre, at_pre, type_id: pre_type_id)
  _ = add_bank(edit logbook, final, at_final, type_id: final_type_id)
  logbook
}

// Those two banks, in the handler "AHU".
pub fn handler_logbook(
  at_pre: Service = pre_service,
  at_final: Service = final_service,
  cost: Money = 150,
) -> Logbook {
  var logbook = two_banks(at_pre: at_pre, at_final: at_final)
  handler_id = logbook.add_handler(Handler { name: "AHU", shutdown_cost: cost })
  logbook.edit_housing(pre_id, Housing { ..pre, handler_id })
  logbook.edit_housing(final_id, Housing { ..final, handler_id })
  logbook
}

// The logbook with the week of each of these days closed.
pub fn with_closed(take logbook: Logbook, numbers: [Int]) -> Logbook {
  for number in numbers { logbook.close_week(day(number)) }

  logbook
}

// A run of up to 16 closed weeks, which begins within 60.
pub data Closure { start: u8, length: u8 }
pub type Closures = List<Closure> where it.size <= 8

// Returns the Mondays of the closures, counting their weeks from this Monday.
pub fn closed_days(closures: [Closure], monday: Int) -> List<Int> {
  var mondays = Set<Int>()
  for closure in closures {
    for week in 0..=Int(closure.length) % 16 {
      mondays.add(monday + 7 * (Int(closure.start) % 60 + week))
    }
  }

  mondays.map(it => it)
}
