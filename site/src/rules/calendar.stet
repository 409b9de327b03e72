// The changes of the coming twelve months, and what they'll cost.
import time { Date, YearMonth }
import ./forecast { Forecast }
import ./plan { Change, at_age, calendar_end }

pub data Month { month: YearMonth, changes: List<Change> }

pub fn Month.price(self) -> F64 { @changes.sum(it => it.price) }

pub fn months_ahead(forecasts: [Forecast], today: Date) -> List<Month> {
  last = calendar_end(today)
  changes = forecasts.flat_map(it => changes_of(it, today, last)).sorted_by(it => it.day)
  today.year_month()
    .through(last.year_month())
    .map(month => Month { month, changes: changes.filter(it => it.day.year_month() == month) })
}

// An overdue change is counted as today's.
fn changes_of(forecast: Forecast, today: Date, last_day: Date) -> List<Change> {
  spec due = if forecast.plan.day < today { today } else { forecast.plan.day }
  claim result.is_empty() == (due > last_day)
  claim every at, change in result {
    change.bank_id == forecast.id and change.is_first == (at == 0) and (at > 0 or change.day == due)
  }

  var changes = List<Change>()
  var day = if forecast.plan.day < today { today } else { forecast.plan.day }
  while day <= last_day {
    changes.push(forecast.change_on(day, changes.is_empty()))
    day = at_age(day, forecast.life() else break)
  }

  changes
}
