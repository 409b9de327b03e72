// What lies ahead for the filter that a bank has in service, if the bank is changed alone. Sharing
// a shutdown is left to suggestion.stet.
import time { Date }
import ./closed_weeks { is_closed }
import ./costs { Prices, YearlyCost, yearly_costs }
import ./curve { Curve, fit }
import ./cycle { Cycle, best_cycle }
import ./history { Life }
import ./loading { Loading, counted_points, loading_of, shows_limit }
import ./logbook { Bank, Logbook }
import ./moves { Obstacle, is_moved_from, moved_week }
import ./plan { Deadline, Limits, Plan }
import ./plant { FilterType, Handler, Housing }
import ./trend { Basis, choose_trend, curve_to_borrow, is_lifted, is_trend, lifted }

pub data Forecast {
  key id: Int,
  bank: Bank,
  loading: Loading,
  basis: Basis,
  trend: Curve?,
  curve: Curve?,  // This is the trend, unless the latest reading has lifted it.
  deadline: Deadline,
  prices: Prices,
  costs: List<YearlyCost>,  // This has one for each age, and is empty if there's no curve.
  cycle: Cycle?,
  handler: Handler?,
  unmoved: Plan,  // This would be the bank's own week if none were closed.
  own: Plan,
  obstacle: Obstacle?,  // This says why its own week is closed, if it is.
}

pub fn forecast_of(logbook: Logbook, id: Int, bank: Bank, today: Date) -> Forecast {
  spec filter = bank.history.filters[bank.history.filters.size - 1]
  spec on_record = logbook.type_of(filter).limits
  spec last_age = time.days_between(filter.fitted, result.own.last_day)

  claim result.id == id and identical(result.bank, bank)
  claim result.handler == logbook.handler_of(bank.housing)
  claim is_in_time(result.own, today)

  // No day of its own week is past the maximum age, or past the projected pressure limit.
  claim time.days_between(result.own.day, result.own.last_day) >= 0
  claim last_age <= on_record.weeks * 7
  claim if result.curve is some(known) { plan.stays_under(known, on_record, last_age) }

  // That's for the filter in service, and a curve that has been fitted to it is never just dropped.
  claim result.loading.life == bank.history.life(bank.history.filters.size - 1)
  claim if result.loading.curve is not none { result.curve is not none }

  // The trend is a curve that `loading_of` fitted in this bank, so only counted readings shape it.
  claim identical(result.loading, loading_of(logbook, bank, bank.history.filters.size - 1))
  claim identical(
    result.loading.points,
    counted_points(logbook, bank, bank.history.filters.size - 1),
  )
  claim identical(result.loading.curve, fit(result.loading.points))
  spec to_borrow = curve_to_borrow(logbook, bank, filter.type_id, bank.history.filters.size)
  claim is_trend(result.basis, result.trend, result.loading, to_borrow)

  // Only the latest counted reading can lift it.
  claim is_lifted(result.curve, result.trend, result.loading.points)

  // A borrowed curve never keeps a filter past the day on which its own curve reaches the limit.
  claim if result.loading.curve is some(own) and identical(result.curve, result.trend) {
    plan.stays_under(own, on_record, last_age)
  }

  // Nobody is told to keep a filter past a day on which it was at the limit.
  claim every reading in result.loading.life.readings {
    if shows_limit(reading, bank.housing, logbook.type_of(filter)) {
      time.days_between(result.own.last_day, reading.day) >= 0
    }
  }

  // The deadline is set by the first limit that the filter comes to, and is no earlier.
  claim is_deadline(result, result.loading.life, bank.housing, logbook.type_of(filter))

  // The costs are those of the forecast's curve, at this bank's prices.
  claim identical(result.prices, logbook.prices_at(bank.housing, logbook.type_of(filter)))
  claim is_costed(result, on_record)

  // Until it's moved, the day is the cheapest from today to the deadline. Each plan is its day's
  // week.
  claim plan.is_cheapest(result.unmoved, filter.fitted, result.costs, today)
  claim plan.is_whole_week(result.unmoved, filter.fitted)
  claim plan.is_whole_week(result.own, filter.fitted)

  // It's only moved out of a closed week, and then to the nearest open day that it can have.
  claim is_moved_from(
    result.own,
    result.unmoved,
    logbook.closed_weeks,
    filter.fitted,
    today,
    result.new_life(),
  )
  claim if not is_closed(logbook.closed_weeks, result.unmoved.day) { result.own == result.unmoved }

  // No filter is thrown away before it's halfway, unless the new one gets through the closure.
  claim if result.age_on(result.own.day) < time.days_between(result.own.day, result.unmoved.day) {
    any open: Date {
      result.unmoved.day < open
        and not is_closed(logbook.closed_weeks, open)
        and would_last(result.curve, on_record, time.days_between(result.own.day, open))
    }
  }

  // Nobody is sent to a closed week if an open day past halfway would do, nor to a day that can't
  // be logged.
  claim if is_closed(logbook.closed_weeks, result.own.day) {
    every day: Date {
      if today <= day <= result.own.deadline
          and filter.fitted < day
          and result.age_on(day) >= time.days_between(day, result.unmoved.day) {
        is_closed(logbook.closed_weeks, day)
      }
    }
  }

  claim if result.is_moved() { today <= result.own.day and filter.fitted < result.own.day }

  // A new filter's life is as long as its limits allow, unless it wouldn't last a week.
  claim (result.new_life() is none) == not would_last(result.curve, on_record, 7)
  claim if result.new_life() is some(life) {
    would_last(result.curve, on_record, life) and not would_last(result.curve, on_record, life + 1)
  }

  current = loading_of(logbook, bank, bank.history.filters.size - 1)
  (fitted, limits) = (current.life.filter.fitted, current.filter_type.limits)
  prices = logbook.prices_at(bank.housing, current.filter_type)
  (basis, trend) = choose_trend(logbook, bank, current)
  curve = trend.map(known => lifted(known, current))
  deadline = plan.deadline(curve, limits, measured: current.age_at_limit())
  costs = curve.map(known => yearly_costs(known, prices, limits.max_age())) else []
  cycle = if curve is some(known) { best_cycle(known, limits, prices) } else { none }
  unmoved = plan.suggest(fitted, deadline.age, costs, today)
  new_life = life_of_new(curve, cycle, limits)
  (own, obstacle) = moved_week(unmoved, logbook.closed_weeks, fitted, today, new_life)
  Forecast {
    id,
    bank,
    loading: current,
    basis,
    trend,
    curve,
    deadline,
    prices,
    costs,
    cycle,
    handler: logbook.handler_of(bank.housing),
    unmoved,
    own,
    obstacle,
  }
}

// Whether the week runs to its Sunday or its deadline, and its day isn't past unless that is too.
pub spec fn is_in_time(own: Plan, today: Date) -> Bool {
  (today <= own.day or own.deadline < today)
    and own.day <= own.last_day <= own.deadline
    and (own.last_day == own.deadline or time.days_between(own.day.monday(), own.last_day) == 6)
}

// Whether the deadline is within every limit, and is as late as the one that it names allows.
pub spec fn is_deadline(
  forecast: Forecast,
  life: Life,
  housing: Housing,
  filter_type: FilterType,
) -> Bool {
  (day, age, limits) = (forecast.own.deadline, forecast.deadline.age, filter_type.limits)
  if time.days_between(life.filter.fitted, day) != age or age > limits.weeks * 7 { return false }
  if forecast.curve is some(curve) and not plan.stays_under(curve, limits, age) { return false }
  if any it in life.readings { shows_limit(it, housing, filter_type) and it.day < day } {
    return false
  }

  match forecast.deadline.bound {
    :max_age => age == limits.weeks * 7
    :projected_limit =>
      forecast.curve is some(curve) and not plan.stays_under(curve, limits, age + 1)
    :measured_limit => any it in life.readings {
      shows_limit(it, housing, filter_type) and it.day == day
    }
  }
}

pub spec fn is_costed(forecast: Forecast, limits: Limits) -> Bool {
  curve = forecast.curve else return forecast.costs.is_empty() and forecast.cycle is none
  identical(forecast.costs, yearly_costs(curve, forecast.prices, limits.weeks * 7))
    and identical(forecast.cycle, best_cycle(curve, limits, forecast.prices))
}

spec fn would_last(curve: Curve?, limits: Limits, age: Int) -> Bool {
  age <= limits.weeks * 7 and (curve is not some(known) or plan.stays_under(known, limits, age))
}

// How long a later filter may be kept, if it clogs as this one does. Returns none if it wouldn't
// last a week.
fn life_of_new(curve: Curve?, cycle: Cycle?, limits: Limits) -> Size? {
  if curve is none { limits.max_age() } else { cycle?.longest }
}

pub fn Forecast.new_life(self) -> Size? { life_of_new(@curve, @cycle, @loading.filter_type.limits) }

pub fn Forecast.age_on(self, day: Date) -> Int {
  time.days_between(@loading.life.filter.fitted, day)
}

// Whether it's the cost that decides the bank's unmoved day, and not a limit.
pub fn Forecast.is_economic(self) -> Bool { @unmoved.day < @unmoved.deadline }

pub fn Forecast.is_moved(self) -> Bool { @own.day != @unmoved.day }
