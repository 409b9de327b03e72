// What lies ahead for the filter that a bank has in service.
import time { Date }
import ./closed_weeks { ClosedWeeks, Move, is_closed, nearest_open }
import ./costs { Prices, YearlyCost, cheapest_age, is_last_cheapest, yearly_costs }
import ./curve { Curve, fit }
import ./cycle { Cycle, best_cycle }
import ./history { Life }
import ./loading { Loading, counted_points, is_settled, loading_of, shows_limit }
import ./logbook { Bank, Logbook }
import ./plan { Change, Deadline, Limits, Plan, at_age }
import ./plant { FilterType, Handler, Housing }
import ./readings { Point }
import ./shutdowns { Shutdown, is_worth_joining, shutdowns_of }
import ./trend { Basis, choose_trend, curve_to_borrow, is_lifted, is_trend, lifted }

pub data Forecast {
  key id: Int,
  bank: Bank,
  loading: Loading,
  basis: Basis,
  trend: Curve?,
  curve: Curve?,  // This is the trend, unless the latest reading has lifted it.
  deadline: Deadline,
  prices: Prices,
  costs: List<YearlyCost>,  // This has one for each age, and is empty if there's no curve.
  cycle: Cycle?,
  handler: Handler?,
  unmoved: Plan,        // This is the bank's own week if none were closed.
  own: Plan,            // This is for changing the bank alone.
  shutdown: Shutdown?,  // This is the first that takes the bank.
  plan: Plan,           // This is the suggested change.
}

// Plans the bank as if it shared no shutdown.
pub fn forecast_of(logbook: Logbook, id: Int, bank: Bank, today: Date) -> Forecast {
  spec filter = bank.history.filters[bank.history.filters.size - 1]
  spec on_record = logbook.type_of(filter).limits
  spec last_age = time.days_between(filter.fitted, result.plan.last_day)

  claim result.id == id and identical(result.bank, bank)
  claim result.handler == logbook.handler_of(bank.housing)
  claim is_unshared(result, today)

  // No day of the suggested week is past the maximum age, or past the projected pressure limit.
  claim time.days_between(result.plan.day, result.plan.last_day) >= 0
  claim last_age <= on_record.weeks * 7
  claim if result.curve is some(known) { plan.stays_under(known, on_record, last_age) }

  // That's for the filter in service, and a curve that has been fitted to it is never just dropped.
  claim result.loading.life == bank.history.life(bank.history.filters.size - 1)
  claim if result.loading.curve is not none { result.curve is not none }

  // The trend is a curve that `loading_of` fitted in this bank, so only counted readings shape it.
  claim identical(result.loading, loading_of(logbook, bank, bank.history.filters.size - 1))
  claim identical(
    result.loading.points,
    counted_points(logbook, bank, bank.history.filters.size - 1),
  )
  claim identical(result.loading.curve, fit(result.loading.points))
  spec to_borrow = curve_to_borrow(logbook, bank, filter.type_id, bank.history.filters.size)
  claim is_trend(result.basis, result.trend, result.loading, to_borrow)

  // Only the latest counted reading can lift it.
  claim is_lifted(result.curve, result.trend, result.loading.points)

  // A borrowed curve never keeps a filter past the day on which its own curve reaches the limit.
  claim if result.loading.curve is some(own) and identical(result.curve, result.trend) {
    plan.stays_under(own, on_record, last_age)
  }

  // Nobody is told to keep a filter past a day on which it was at the limit.
  claim every reading in result.loading.life.readings {
    if shows_limit(reading, bank.housing, logbook.type_of(filter)) {
      time.days_between(result.plan.last_day, reading.day) >= 0
    }
  }

  // The deadline is set by the first limit that the filter comes to, and is no earlier.
  claim is_deadline(result, result.loading.life, bank.housing, logbook.type_of(filter))

  // The costs are those of the forecast's curve, at this bank's prices.
  claim identical(result.prices, logbook.prices_at(bank.housing, logbook.type_of(filter)))
  claim is_costed(result, on_record)

  // Until it's moved, the day is the cheapest from today to the deadline. Each plan is its day's
  // week.
  claim plan.is_cheapest(result.unmoved, filter.fitted, result.costs, today)
  claim plan.is_whole_week(result.unmoved, filter.fitted)
  claim plan.is_whole_week(result.plan, filter.fitted)

  // It's only moved out of a closed week, and then to the nearest open day that it can have.
  claim plan.is_moved_from(
    result.plan,
    result.unmoved,
    logbook.closed_weeks,
    filter.fitted,
    today,
    result.new_life(),
  )
  claim if not is_closed(logbook.closed_weeks, result.unmoved.day) { result.plan == result.unmoved }

  // No filter is thrown away before it's halfway, unless the new one gets through the closure.
  claim if result.age_on(result.plan.day) < time.days_between(result.plan.day, result.unmoved.day) {
    any open: Date {
      result.unmoved.day < open
        and not is_closed(logbook.closed_weeks, open)
        and would_last(result.curve, on_record, time.days_between(result.plan.day, open))
    }
  }

  // Nobody is sent to a closed week if an open day past halfway would do, nor to a day that can't
  // be logged.
  claim if is_closed(logbook.closed_weeks, result.plan.day) {
    every day: Date {
      if today <= day <= result.plan.deadline
          and filter.fitted < day
          and result.age_on(day) >= time.days_between(day, result.unmoved.day) {
        is_closed(logbook.closed_weeks, day)
      }
    }
  }

  claim if result.is_moved() { today <= result.plan.day and filter.fitted < result.plan.day }

  // A new filter's life is as long as its limits allow, unless it wouldn't last a week.
  claim would_last(result.curve, on_record, result.new_life())
  claim not would_last(result.curve, on_record, max(7, result.new_life() + 1))

  current = loading_of(logbook, bank, bank.history.filters.size - 1)
  limits = current.filter_type.limits
  prices = logbook.prices_at(bank.housing, current.filter_type)
  (basis, trend) = choose_trend(logbook, bank, current)
  curve = trend.map(known => lifted(known, current))
  deadline = plan.deadline(curve, limits, measured: current.age_at_limit())
  costs = curve.map(known => yearly_costs(known, prices, limits.max_age())) else []
  cycle = if curve is some(known) { best_cycle(known, limits, prices) } else { none }
  unmoved = plan.suggest(current.life.filter.fitted, deadline.age, costs, today)
  new_life = life_of_new(curve, cycle, limits)
  own = unmoved.moved(logbook.closed_weeks, current.life.filter.fitted, today, new_life)
  Forecast {
    id,
    bank,
    loading: current,
    basis,
    trend,
    curve,
    deadline,
    prices,
    costs,
    cycle,
    handler: logbook.handler_of(bank.housing),
    unmoved,
    own,
    shutdown: none,
    plan: own,
  }
}

// Returns one for each bank, with the next change first.
pub fn forecasts_of(logbook: Logbook, today: Date) -> List<Forecast> {
  claim result.size == logbook.banks.size
  claim every id, _ in logbook.banks {
    any forecast in result { forecast.id == id }
  }

  claim every forecast in result { is_forecast_in(logbook, forecast, today) }
  claim every at in 1..result.size { result[at - 1].plan.day <= result[at].plan.day }
  claim every forecast in result { is_shared_soundly(forecast, today) }

  alone = forecasts_alone(logbook, today)
  planned = shutdowns_of(alone, logbook.closed_weeks, today)
  proof all_suit(planned, alone, logbook, today)
  alone.map(it => it.shared(planned, today)).sorted_by(it => it.plan.day)
}

fn forecasts_alone(logbook: Logbook, today: Date) -> List<Forecast> {
  claim result.size == logbook.banks.size
  claim every id, _ in logbook.banks {
    any forecast in result { forecast.id == id }
  }

  claim every it in result {
    is_forecast_in(logbook, it, today) and is_unshared(it, today)
  }

  var forecasts = List<Forecast>()
  for id, bank in logbook.banks { forecasts.push(forecast_of(logbook, id, bank, today)) }

  forecasts
}

// Moves the suggested change to the first shutdown that takes the bank, unless it's overdue.
fn Forecast.shared(self, planned: [Shutdown], today: Date) -> Forecast {
  proved require is_unshared(self, today) and is_suited(self, planned, today)

  claim is_shared_soundly(result, today)
  claim identical(result, Forecast { ..self, shutdown: result.shutdown, plan: result.plan })

  shutdown = planned.first_where(it => it.is_suggested_for(@id)) else return self
  week = Plan {
    ..@own,
    day: shutdown.day,
    first_day: shutdown.first_day,
    last_day: shutdown.last_day,
  }

  Forecast { ..self, shutdown, plan: if today > @own.deadline { @own } else { week } }
}

spec fn is_suited(forecast: Forecast, planned: [Shutdown], today: Date) -> Bool {
  opaque

  every it in planned {
    not it.is_suggested_for(forecast.id) or it.suits(forecast, today)
  }
}

// A shutdown knows its banks by their ids, and no two forecasts have the same one.
proof fn all_suit(planned: [Shutdown], alone: [Forecast], logbook: Logbook, today: Date) {
  require every it in alone {
    is_forecast_in(logbook, it, today) and is_unshared(it, today)
  }

  require every it in planned { it.suits_its_banks(alone, today) }

  claim every it in alone { is_suited(it, planned, today) }

  prove every a in alone {
    every b in alone { a.id != b.id or identical(a, b) }
  }
}

spec fn is_forecast_in(logbook: Logbook, forecast: Forecast, today: Date) -> Bool {
  opaque

  alone = Forecast { ..forecast, shutdown: none, plan: forecast.own }
  logbook.banks.get(forecast.id) is some(bank)
    and identical(alone, forecast_of(logbook, forecast.id, bank, today))
}

// Whether the suggested change is still the bank's own week, which isn't past unless it's overdue.
spec fn is_unshared(forecast: Forecast, today: Date) -> Bool {
  own = forecast.own
  forecast.plan == own
    and forecast.shutdown is none
    and (today <= own.day or own.deadline < today)
    and own.day <= own.last_day <= own.deadline
    and (own.last_day == own.deadline or time.days_between(own.day.monday(), own.last_day) == 6)
}

spec fn is_shared_soundly(forecast: Forecast, today: Date) -> Bool {
  opaque

  (suggested, own) = (forecast.plan, forecast.own)

  // Sharing never puts a change off, so its week is within every limit that the bank's own is.
  suggested.day <= own.day
    and suggested.day <= suggested.last_day <= own.last_day
    and suggested.deadline == own.deadline
    // A bank is only brought forward if it wastes less than the shutdown costs.
    and (suggested.day == own.day or is_worth_joining(forecast, suggested.day))
    and has_its_week(forecast, today)
}

// A bank has its shutdown's week, unless it has no shutdown or is overdue.
spec fn has_its_week(forecast: Forecast, today: Date) -> Bool {
  shutdown = forecast.shutdown else return forecast.plan == forecast.own
  if today > forecast.own.deadline { return forecast.plan == forecast.own }
  forecast.plan.day == shutdown.day
    and forecast.plan.first_day == shutdown.first_day
    and forecast.plan.last_day == shutdown.last_day
}

// Whether the deadline is within every limit, and is as late as the one that it names allows.
pub spec fn is_deadline(
  forecast: Forecast,
  life: Life,
  housing: Housing,
  filter_type: FilterType,
) -> Bool {
  (day, age, limits) = (forecast.plan.deadline, forecast.deadline.age, filter_type.limits)
  if time.days_between(life.filter.fitted, day) != age or age > limits.weeks * 7 { return false }
  if forecast.curve is some(curve) and not plan.stays_under(curve, limits, age) { return false }
  if any it in life.readings { shows_limit(it, housing, filter_type) and it.day < day } {
    return false
  }

  match forecast.deadline.bound {
    :max_age => age == limits.weeks * 7
    :projected_limit =>
      forecast.curve is some(curve) and not plan.stays_under(curve, limits, age + 1)
    :measured_limit => any it in life.readings {
      shows_limit(it, housing, filter_type) and it.day == day
    }
  }
}

pub spec fn is_costed(forecast: Forecast, limits: Limits) -> Bool {
  curve = forecast.curve else return forecast.costs.is_empty() and forecast.cycle is none
  identical(forecast.costs, yearly_costs(curve, forecast.prices, limits.weeks * 7))
    and identical(forecast.cycle, best_cycle(curve, limits, forecast.prices))
}

spec fn would_last(curve: Curve?, limits: Limits, age: Int) -> Bool {
  age <= limits.weeks * 7 and (curve is not some(known) or plan.stays_under(known, limits, age))
}

// How long a later filter may be kept, if it clogs as this one does. None is planned that wouldn't
// last a week.
fn life_of_new(curve: Curve?, cycle: Cycle?, limits: Limits) -> Size {
  if curve is none { limits.max_age() } else { cycle?.longest else 0 }
}

pub fn Forecast.new_life(self) -> Size { life_of_new(@curve, @cycle, @loading.filter_type.limits) }

pub const soon_weeks = 4

pub type Urgency = overdue | this_week | soon | later

pub fn Forecast.urgency(self, today: Date) -> Urgency {
  claim (result == :overdue) == (today > @plan.deadline)

  if today > @plan.deadline { return :overdue }
  weeks = @weeks_away(today)
  if weeks == 0 { :this_week } else if weeks <= soon_weeks { :soon } else { :later }
}

pub fn Forecast.weeks_away(self, today: Date) -> Int {
  time.days_between(today.monday(), @plan.day.monday()) / 7
}

pub fn Forecast.age_on(self, day: Date) -> Int {
  time.days_between(@loading.life.filter.fitted, day)
}

// Whether it's the cost that decides the bank's unmoved day, and not a limit.
pub fn Forecast.is_economic(self) -> Bool { @unmoved.day < @unmoved.deadline }

pub fn Forecast.is_moved(self) -> Bool { @own.day != @unmoved.day }

// Whether there's an open day before the bank's own on which a change could be logged.
pub fn Forecast.has_open_day_sooner(self, closed: ClosedWeeks, today: Date) -> Bool {
  max(today, at_age(@loading.life.filter.fitted, 1))
    .through(@own.day)
    .any(it => not is_closed(closed, it))
}

pub fn Forecast.is_brought_forward(self) -> Bool { @plan.day < @own.day }

// The own day of a later filter, which is taken to clog as this one does. It's none if that
// wouldn't last a week.
pub fn Forecast.next_own_day(self, fitted: Date, closed: ClosedWeeks) -> Date? {
  // However it's moved, it's kept no longer than its limits allow.
  claim if result is some(day) and @curve is none {
    1 <= time.days_between(fitted, day) <= @loading.filter_type.limits.weeks * 7
  }

  claim if result is some(day)
      and @curve is not none
      and @cycle is some(cycle)
      and 1 <= cycle.age <= cycle.longest {
    1 <= time.days_between(fitted, day) <= cycle.longest
  }

  new_life = @new_life()
  life = if @curve is none { new_life } else { try @cycle?.age }
  (wanted, first, last) = (at_age(fitted, life), at_age(fitted, 1), at_age(fitted, new_life))
  nearest_open(closed, Move { fitted, wanted, first, last, new_life })
}

pub fn Forecast.change_on(self, day: Date, is_first: Bool) -> Change {
  Change { bank_id: @id, day, is_first, price: @bank.housing.cells_and_labor(@loading.filter_type) }
}
