// The change that's suggested for each bank. That's its own week, or else a shutdown's.
import time { Date }
import ./forecast { Forecast, forecast_of, is_in_time }
import ./logbook { Logbook }
import ./plan { Plan }
import ./shutdowns { Shutdown, is_worth_joining, shutdowns_of }

// The shutdown is the first that takes the bank.
pub data Suggestion { forecast: Forecast, shutdown: Shutdown?, plan: Plan }

// Returns one for each bank, with the next change first.
pub fn suggestions_of(logbook: Logbook, today: Date) -> List<Suggestion> {
  claim result.size == logbook.banks.size
  claim every id, _ in logbook.banks {
    any it in result { it.forecast.id == id }
  }

  claim every it in result { is_forecast_in(logbook, it.forecast, today) }
  claim every at in 1..result.size { result[at - 1].plan.day <= result[at].plan.day }
  claim every it in result { is_shared_soundly(it, today) }

  forecasts = forecasts_of(logbook, today)
  planned = shutdowns_of(forecasts, logbook.closed_weeks, today)
  proof all_suit(planned, forecasts, logbook, today)
  forecasts.map(it => suggestion_for(it, planned, today)).sorted_by(it => it.plan.day)
}

fn forecasts_of(logbook: Logbook, today: Date) -> List<Forecast> {
  claim result.size == logbook.banks.size
  claim every id, _ in logbook.banks {
    any forecast in result { forecast.id == id }
  }

  claim every it in result {
    is_forecast_in(logbook, it, today) and is_in_time(it.own, today)
  }

  var forecasts = List<Forecast>()
  for id, bank in logbook.banks { forecasts.push(forecast_of(logbook, id, bank, today)) }

  forecasts
}

// A bank is changed in the first shutdown that takes it, unless it's overdue.
fn suggestion_for(forecast: Forecast, planned: [Shutdown], today: Date) -> Suggestion {
  proved require is_in_time(forecast.own, today) and is_suited(forecast, planned, today)

  claim is_shared_soundly(result, today)
  claim identical(result.forecast, forecast)

  own = forecast.own
  shutdown = planned.first_where(it => it.is_suggested_for(forecast.id))
    else return Suggestion { forecast, shutdown: none, plan: own }
  shared = Plan {
    ..own,
    day: shutdown.day,
    first_day: shutdown.first_day,
    last_day: shutdown.last_day,
  }

  Suggestion { forecast, shutdown, plan: if today > own.deadline { own } else { shared } }
}

pub fn Suggestion.is_brought_forward(self) -> Bool { @plan.day < @forecast.own.day }

pub const soon_weeks = 4

pub type Urgency = overdue | this_week | soon | later

pub fn Suggestion.urgency(self, today: Date) -> Urgency {
  claim (result == :overdue) == (today > @plan.deadline)

  if today > @plan.deadline { return :overdue }
  weeks = @weeks_away(today)
  if weeks == 0 { :this_week } else if weeks <= soon_weeks { :soon } else { :later }
}

pub fn Suggestion.weeks_away(self, today: Date) -> Int {
  time.days_between(today.monday(), @plan.day.monday()) / 7
}

spec fn is_forecast_in(logbook: Logbook, forecast: Forecast, today: Date) -> Bool {
  opaque

  logbook.banks.get(forecast.id) is some(bank)
    and identical(forecast, forecast_of(logbook, forecast.id, bank, today))
}

spec fn is_shared_soundly(suggestion: Suggestion, today: Date) -> Bool {
  opaque

  (suggested, own) = (suggestion.plan, suggestion.forecast.own)

  // Sharing never puts a change off, so its week is within every limit that the bank's own is.
  suggested.day <= own.day
    and suggested.day <= suggested.last_day <= own.last_day
    and suggested.deadline == own.deadline
    // A bank is only brought forward if it wastes less than the shutdown costs.
    and (suggested.day == own.day or is_worth_joining(suggestion.forecast, suggested.day))
    and has_its_week(suggestion, today)
}

// A bank has its shutdown's week, unless it has no shutdown or is overdue.
spec fn has_its_week(suggestion: Suggestion, today: Date) -> Bool {
  (suggested, own) = (suggestion.plan, suggestion.forecast.own)
  shutdown = suggestion.shutdown else return suggested == own
  if today > own.deadline { return suggested == own }
  suggested.day == shutdown.day
    and suggested.first_day == shutdown.first_day
    and suggested.last_day == shutdown.last_day
}

spec fn is_suited(forecast: Forecast, planned: [Shutdown], today: Date) -> Bool {
  opaque

  every it in planned {
    not it.is_suggested_for(forecast.id) or it.suits(forecast, today)
  }
}

// A shutdown knows its banks by their ids, and no two forecasts have the same one.
proof fn all_suit(planned: [Shutdown], forecasts: [Forecast], logbook: Logbook, today: Date) {
  require every it in forecasts { is_forecast_in(logbook, it, today) }
  require every it in planned { it.suits_its_banks(forecasts, today) }

  claim every it in forecasts { is_suited(it, planned, today) }

  prove every a in forecasts {
    every b in forecasts { a.id != b.id or identical(a, b) }
  }
}
