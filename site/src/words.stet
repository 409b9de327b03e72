// How figures, dates and suggested changes are put into words.
import locale
import time { Date }
import ./building
import ./rules/changes { Change }
import ./rules/dates { sunday_of }
import ./rules/plan { Limits, Plan }
import ./rules/shutdowns { Shutdown }
import ./rules/suggestion { Suggestion }

pub fn money(amount: F64) -> Text {
  locale.money(amount, building.logbook.tariff.currency.code, decimals: 0)
}

pub fn pascals(pressure: F64) -> Text { "{locale.number(pressure, decimals: 0)} Pa" }

// A curve says little far beyond the limit, as for a filter that nobody has read in a year.
pub fn projected(pressure: F64, limits: Limits) -> Text {
  highest = 2.0 * F64(limits.pressure)
  if pressure > highest { "Over {pascals(highest)}" } else { pascals(pressure) }
}

pub fn flow(rate: Int) -> Text { "{locale.number(rate)} m³/h" }

pub fn weeks(days: Int) -> Text {
  if days < 14 { days.with_noun("day", "days") } else { "{(days + 3) / 7} weeks" }
}

// The year is left out if it's this one.
pub fn date(day: Date) -> Text {
  locale.date(day, if day.year == building.today.year { :month_and_day } else { :medium })
}

fn span(first_day: Date, last_day: Date) -> Text {
  if first_day == last_day { return date(last_day) }
  "{locale.date(first_day, :month_and_day)} – {date(last_day)}"
}

pub fn days_of(plan: Plan) -> Text { span(plan.first_day, plan.last_day) }

pub fn week_from(monday: Date) -> Text { span(monday, sunday_of(monday)) }

fn about(day: Date) -> Text { "About {locale.date(day, :month_and_day)}" }

pub fn advice(suggestion: Suggestion) -> Text {
  match suggestion.urgency(building.today) {
    :overdue => "Change now"
    :this_week => "Change by {date(suggestion.plan.last_day)}"
    else => "Change {days_of(suggestion.plan)}"
  }
}

pub fn when(change: Change, suggestion: Suggestion) -> Text {
  if not change.is_first { return about(change.day) }
  if suggestion.urgency(building.today) == :overdue { return "Was due {date(suggestion.plan.day)}" }
  days_of(suggestion.plan)
}

pub fn when_shut_down(shutdown: Shutdown) -> Text {
  if not shutdown.changes.any(it => it.is_first) { return about(shutdown.day) }
  if shutdown.last_day == building.today { return "By {date(shutdown.last_day)}" }
  span(shutdown.first_day, shutdown.last_day)
}

pub fn reason(suggestion: Suggestion) -> Str {
  forecast = suggestion.forecast
  if suggestion.is_brought_forward() { return "Shared shutdown" }
  if forecast.is_moved() { return "Closed week" }
  if forecast.is_economic() { return "Lowest cost" }
  if forecast.deadline.bound == :max_age { "Maximum age" } else { "Pressure limit" }
}
