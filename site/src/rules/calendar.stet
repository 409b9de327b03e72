// The changes of the coming twelve months, and what they'll cost.
import time { Date, YearMonth }
import ./changes { Change, calendar_end, change_on, next_own_day }
import ./closed_weeks { ClosedWeeks }
import ./shutdowns { Shutdown, shutdowns_of }
import ./suggestion { Suggestion }

// A bank that has a handler is only changed in a shutdown, even if no other bank is.
pub type Entry = alone(Change) | shutdown(Shutdown)

fn Entry.day(self) -> Date {
  match self {
    :alone(change) => change.day
    :shutdown(shutdown) => shutdown.day
  }
}

fn Entry.changes(self) -> List<Change> {
  match self {
    :alone(change) => [change]
    :shutdown(shutdown) => shutdown.changes
  }
}

pub data Month { month: YearMonth, entries: List<Entry> }

pub fn Month.changes(self) -> List<Change> { @entries.flat_map(it => it.changes()) }

pub fn Month.price(self) -> F64 {
  shutdowns = @entries.sum(it => if it is :shutdown(shutdown) {
    F64(shutdown.handler.shutdown_cost)
  } else {
    0.0
  })

  @changes().sum(it => it.price) + shutdowns
}

pub fn months_ahead(suggestions: [Suggestion], closed: ClosedWeeks, today: Date) -> List<Month> {
  last = calendar_end(today)
  shutdowns = shutdowns_of(suggestions.map(it => it.forecast), closed, today)
  var entries = shutdowns.map(it => Entry.shutdown(it))
  for suggestion in suggestions {
    if suggestion.forecast.handler is not none { continue }
    entries.append(changes_of(suggestion, closed, today, last).map(it => Entry.alone(it)))
  }

  entries.sort_by(it => it.day())
  today.year_month()
    .through(last.year_month())
    .map(month => Month { month, entries: entries.filter(it => it.day().year_month() == month) })
}

// An overdue change is counted as today's.
fn changes_of(
  suggestion: Suggestion,
  closed: ClosedWeeks,
  today: Date,
  last_day: Date,
) -> List<Change> {
  spec due = if suggestion.plan.day < today { today } else { suggestion.plan.day }
  claim result.is_empty() == (due > last_day)
  claim every at, change in result {
    change.bank_id == suggestion.forecast.id
      and change.is_first == (at == 0)
      and (at > 0 or change.day == due)
  }

  var changes = List<Change>()
  var day = if suggestion.plan.day < today { today } else { suggestion.plan.day }
  while day <= last_day {
    changes.push(change_on(suggestion.forecast, day, changes.is_empty()))
    day = next_own_day(suggestion.forecast, day, closed) else break
  }

  changes
}
