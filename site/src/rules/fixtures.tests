// Values that the tests of several rules share.
import time { Date }
import ./history { Filter }
import ./logbook { Logbook }
import ./plan { Limits }
import ./plant { FilterType, Housing, Tariff }
import ./readings { Day, Flow, Pascals, Reading }

// Day 0 is Monday, January 5, 2026.
pub fn day(number: Int) -> Day {
  Date { year: 2026, month: 1, day: 5 }.plus_days(number) else panic("that's a date")
}

pub fn reading(number: Int, pressure: Pascals, flow: Flow = 3600) -> Reading {
  Reading { day: day(number), pressure, flow }
}

pub const bag = FilterType {
  name: "Bag",
  grade: :epm1,
  cell_price: 40,
  limits: Limits { pressure: 250, weeks: 52 },
  exponent: 2,
}

// With bags, a change costs 100. At 0.25 for a kWh, a pascal costs 0.01 for a day.
pub const supply = Housing { name: "Supply", cells: 2, common_flow: 3600, labor: 20 }

pub const bag_id = 1
pub const supply_id = 2

// One bank, whose bags were fitted on day 0.
pub fn logbook_with(readings: [Reading]) -> Logbook {
  var logbook = Logbook()
  logbook.tariff = Tariff { kwh_price: 0.25 }
  type_id = logbook.add_type(bag)
  _ = logbook.add_bank(supply, Filter { fitted: day(0), type_id })
  add_readings(edit logbook, readings)
  logbook
}

pub fn add_readings(edit logbook: Logbook, readings: [Reading], bank_id: Int = supply_id) {
  for taken in readings {
    logbook.edit_history(bank_id, history => history.add_reading(taken))
  }
}

pub fn change_on(edit logbook: Logbook, number: Int, type_id: Int = bag_id) {
  logbook.edit_history(supply_id, history => history.fit(Filter { fitted: day(number), type_id }))
}
