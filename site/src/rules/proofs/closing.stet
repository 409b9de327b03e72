// What closed weeks can't do to a forecast. This compares a bank in two logbooks whose closed weeks
// may differ in any way. None of it is ever run.
import time { Date }
import ./left_out { has_its_costs, has_same_costs, is_as_claimed }
import ../forecast { Forecast, forecast_of }
import ../logbook { Bank, Logbook }

spec fn has_same_setup(a: Logbook, b: Logbook) -> Bool {
  identical(a.types, b.types) and identical(a.handlers, b.handlers) and a.tariff == b.tariff
}

// The best life and the yearly cost are the forecast's `cycle`.
pub proof fn closing_alters_no_cost(a: Logbook, b: Logbook, id: Int, bank: Bank, today: Date) {
  require has_same_setup(a, b)

  claim if forecast_of(a, id, bank, today) returns found
      and forecast_of(b, id, bank, today) returns other {
    has_same_costs(found, other)
  }

  if forecast_of(a, id, bank, today) returns found
      and forecast_of(b, id, bank, today) returns other {
    is_as_claimed(a, id, bank, today)
    is_as_claimed(b, id, bank, today)
    keeps_costs(a, b, bank, found, other)
  }
}

proof fn keeps_costs(a: Logbook, b: Logbook, bank: Bank, found: Forecast, other: Forecast) {
  require has_same_setup(a, b) and has_its_costs(found, a, bank) and has_its_costs(other, b, bank)

  claim has_same_costs(found, other)
}
