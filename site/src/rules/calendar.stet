// The changes of the coming twelve months, and what they'll cost.
import time { Date, YearMonth }
import ./forecast { Forecast }
import ./plan { at_age }

// A bank's first change is the one that's suggested. Those after it are only for the budget.
pub data Change { bank_id: Int, day: Date, is_first: Bool, price: F64 }

pub data Month { month: YearMonth, changes: List<Change> }

pub fn Month.price(self) -> F64 { @changes.sum(it => it.price) }

pub fn months_ahead(forecasts: [Forecast], today: Date) -> List<Month> {
  last = today.year_month().plus_months(11) else panic("it isn't the year 9999")
  changes = forecasts.flat_map(it => changes_of(it, today, last.last_day())).sorted_by(it => it.day)
  today.year_month()
    .through(last)
    .map(month => Month { month, changes: changes.filter(it => it.day.year_month() == month) })
}

// An overdue change is counted as today's. Later filters are taken to clog as this one does.
fn changes_of(forecast: Forecast, today: Date, last_day: Date) -> List<Change> {
  spec due = if forecast.plan.day < today { today } else { forecast.plan.day }
  claim result.is_empty() == (due > last_day)
  claim every at, change in result {
    change.bank_id == forecast.id and change.is_first == (at == 0) and (at > 0 or change.day == due)
  }

  var changes = List<Change>()
  var day = if forecast.plan.day < today { today } else { forecast.plan.day }
  while day <= last_day {
    changes.push(Change {
      bank_id: forecast.id,
      day,
      is_first: changes.is_empty(),
      price: forecast.prices.change,
    })

    day = at_age(day, life_of(forecast) else break)
  }

  changes
}

fn life_of(forecast: Forecast) -> Size? {
  if forecast.curve is none { return forecast.loading.filter_type.limits.max_age() }
  forecast.cycle?.age
}
