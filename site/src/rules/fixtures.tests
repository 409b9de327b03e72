// Values that the tests of several rules share.
import time { Date }
import ./readings { Day, Flow, Pascals, Reading }

// Day 0 is Monday, January 5, 2026.
pub fn day(number: Int) -> Day {
  Date { year: 2026, month: 1, day: 5 }.plus_days(number) else panic("that's a date")
}

pub fn reading(number: Int, pressure: Pascals, flow: Flow = 3600) -> Reading {
  Reading { day: day(number), pressure, flow }
}
