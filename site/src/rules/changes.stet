// The changes that the calendar budgets for, which go on past the filter that's in service now.
import time { Date }
import ./closed_weeks { ClosedWeeks }
import ./forecast { Forecast }
import ./moves { moved_day }

// A bank's first change is the one that's suggested. Those after it are only for the budget. The
// price leaves out any shutdown.
pub data Change { bank_id: Int, day: Date, is_first: Bool, price: F64 }

pub fn change_on(forecast: Forecast, day: Date, is_first: Bool) -> Change {
  Change {
    bank_id: forecast.id,
    day,
    is_first,
    price: forecast.bank.housing.cells_and_labor(forecast.loading.filter_type),
  }
}

// The last day of the calendar's twelve months.
pub fn calendar_end(today: Date) -> Date {
  today.year_month().plus_months(11)?.last_day() else panic("it isn't the year 9999")
}

// The own day of a later filter, which is taken to clog as this one does. It's none if that
// wouldn't last a week.
pub fn next_own_day(forecast: Forecast, fitted: Date, closed: ClosedWeeks) -> Date? {
  // However it's moved, it's kept no longer than its limits allow.
  claim if result is some(day) and forecast.curve is none {
    1 <= time.days_between(fitted, day) <= forecast.loading.filter_type.limits.weeks * 7
  }

  claim if result is some(day)
      and forecast.curve is not none
      and forecast.cycle is some(cycle)
      and 1 <= cycle.age <= cycle.longest {
    1 <= time.days_between(fitted, day) <= cycle.longest
  }

  life = try forecast.new_life()
  best_age = if forecast.curve is none { life } else { try forecast.cycle?.age }
  moved_day(fitted, best_age, life, closed)
}
