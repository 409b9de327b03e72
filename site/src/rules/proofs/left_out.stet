// What a reading that doesn't count can do to a forecast, be it a sudden drop or one with the fan
// stopped. This compares a bank with the same bank less that reading. None of it is ever run.
import time { Date }
import ./rows { replaces_row }
import ../closed_weeks { ClosedWeeks }
import ../costs { YearlyCost }
import ../curve { fit }
import ../forecast { Forecast, forecast_of, is_costed, is_deadline }
import ../loading { assessed, counted_points, shows_limit }
import ../logbook { Bank, Logbook }
import ../moves { Move, is_moved_from, is_nearest_open }
import ../plan { Plan, is_cheapest, is_whole_week }
import ../plant { FilterType }
import ../readings { Correction, Day, uncounted_reading_alters_no_curve }
import ../trend { curve_to_borrow, is_lifted, is_trend }

// A bank as it is, and as it's `less` one row of one filter's life. Each has its own logbook.
pub data Pair {
  logbook: Logbook,
  bank: Bank,
  less_log: Logbook,
  less: Bank,
  index: Size,
  row: Size,
}

// Whether nothing else differs, and the row's reading doesn't count.
spec fn Pair.lacks_uncounted(self) -> Bool {
  opaque

  identical(@less_log.types, @logbook.types)
    and identical(@less_log.handlers, @logbook.handlers)
    and identical(@less_log.closed_weeks, @logbook.closed_weeks)
    and @less_log.tariff == @logbook.tariff
    and @less.housing == @bank.housing
    and replaces_row(@less.history, @bank.history, @index, @row, [])
    and assessed(@logbook, @bank, @index).get(@row) is some(found)
    and found.standing != :counted
}

spec fn Pair.is_at_limit(self, filter_type: FilterType) -> Bool {
  opaque

  @index + 1 == @bank.history.filters.size
    and @bank.history.life(@index).readings.get(@row) is some(reading)
    and shows_limit(reading, @bank.housing, filter_type)
}

pub proof fn uncounted_reading_puts_no_change_off(pair: Pair, id: Int, today: Date) {
  require pair.lacks_uncounted()

  claim if forecast_of(pair.logbook, id, pair.bank, today) returns found
      and forecast_of(pair.less_log, id, pair.less, today) returns without {
    has_same_costs(found, without) and is_no_later(found.own, without.own)
  }

  // It only brings the change forward if it's at the limit. With the fan stopped, it never is.
  claim if forecast_of(pair.logbook, id, pair.bank, today) returns found
      and forecast_of(pair.less_log, id, pair.less, today) returns without
      and not pair.is_at_limit(found.loading.filter_type) {
    found.own == without.own
  }

  if forecast_of(pair.logbook, id, pair.bank, today) returns found
      and forecast_of(pair.less_log, id, pair.less, today) returns without {
    is_as_claimed(pair.logbook, id, pair.bank, today)
    is_as_claimed(pair.less_log, id, pair.less, today)
    keeps_costs(pair, found, without)
    keeps_deadline(pair, found, without)
    fitted = pair.bank.history.current().fitted
    keeps_week(found.unmoved, without.unmoved, fitted, found.costs, today)
    keeps_moved_week(found, without, pair.logbook.closed_weeks, fitted, today, found.new_life())
  }
}

pub spec fn has_same_costs(a: Forecast, b: Forecast) -> Bool {
  a.basis == b.basis
    and identical(a.curve, b.curve)
    and identical(a.costs, b.costs)
    and identical(a.cycle, b.cycle)
}

spec fn is_no_later(a: Plan, b: Plan) -> Bool {
  a.day <= b.day
    and a.first_day <= b.first_day
    and a.last_day <= b.last_day
    and a.deadline <= b.deadline
}

// The proofs below know two forecasts only by these, which is much quicker than by their code.
pub spec fn has_its_costs(forecast: Forecast, logbook: Logbook, bank: Bank) -> Bool {
  opaque

  (filter, count) = (bank.history.current(), bank.history.filters.size)
  loading = forecast.loading
  logbook.types.get(filter.type_id) == loading.filter_type
    and identical(loading.points, counted_points(logbook, bank, count - 1))
    and identical(loading.curve, fit(loading.points))
    and is_trend(
      forecast.basis,
      forecast.trend,
      loading,
      curve_to_borrow(logbook, bank, filter.type_id, count),
    )
    and is_lifted(forecast.curve, forecast.trend, loading.points)
    and identical(forecast.prices, logbook.prices_at(bank.housing, loading.filter_type))
    and is_costed(forecast, loading.filter_type.limits)
}

spec fn has_its_deadline(forecast: Forecast, bank: Bank) -> Bool {
  opaque

  is_deadline(
    forecast,
    bank.history.life(bank.history.filters.size - 1),
    bank.housing,
    forecast.loading.filter_type,
  )
}

pub proof fn is_as_claimed(logbook: Logbook, id: Int, bank: Bank, today: Date) {
  claim if forecast_of(logbook, id, bank, today) returns found {
    has_its_costs(found, logbook, bank)
  }

  claim if forecast_of(logbook, id, bank, today) returns found { has_its_deadline(found, bank) }
}

proof fn keeps_costs(pair: Pair, found: Forecast, without: Forecast) {
  require pair.lacks_uncounted()
  require has_its_costs(found, pair.logbook, pair.bank)
    and has_its_costs(without, pair.less_log, pair.less)

  claim has_same_costs(found, without) and found.loading.filter_type == without.loading.filter_type
  claim pair.less.history.current() == pair.bank.history.current()

  // The trend is the filter's own curve or a borrowed one, and all the rest follows from that.
  filters = pair.bank.history.filters
  keeps_points(pair, filters.size - 1)
  keeps_borrowed_curve(pair, pair.bank.history.current().type_id, filters.size)
}

proof fn keeps_deadline(pair: Pair, found: Forecast, without: Forecast) {
  require pair.lacks_uncounted()
    and has_its_deadline(found, pair.bank)
    and has_its_deadline(without, pair.less)
  require identical(found.curve, without.curve)
    and found.loading.filter_type == without.loading.filter_type

  claim found.own.deadline <= without.own.deadline
  claim pair.is_at_limit(found.loading.filter_type) or found.own.deadline == without.own.deadline

  last = pair.bank.history.filters.size - 1
  prove pair.less.history.filters == pair.bank.history.filters
  (life, less) = (pair.bank.history.life(last), pair.less.history.life(last))
  prove every it in less.readings { life.readings.has(it) }
  prove every it in life.readings {
    less.readings.has(it) or (pair.index == last and it == life.readings[pair.row])
  }
}

proof fn keeps_week(found: Plan, without: Plan, fitted: Day, costs: [YearlyCost], today: Date) {
  require is_cheapest(found, fitted, costs, today) and is_whole_week(found, fitted)
  require is_cheapest(without, fitted, costs, today) and is_whole_week(without, fitted)
  require found.deadline <= without.deadline

  claim is_no_later(found, without)
  claim if found.deadline == without.deadline { found == without }

  prove time.days_between(fitted, found.day) <= time.days_between(fitted, without.day)
  prove time.days_between(fitted, found.day.monday())
    <= time.days_between(fitted, without.day.monday())
}

proof fn keeps_moved_week(
  found: Forecast,
  without: Forecast,
  closed: ClosedWeeks,
  fitted: Day,
  today: Date,
  new_life: Size?,
) {
  require is_moved_from(found.own, found.unmoved, closed, fitted, today, new_life)
    and is_whole_week(found.own, fitted)
  require is_moved_from(without.own, without.unmoved, closed, fitted, today, new_life)
    and is_whole_week(without.own, fitted)
  require is_no_later(found.unmoved, without.unmoved)
    and fitted <= found.unmoved.day <= found.unmoved.deadline
  require today <= found.unmoved.day or found.unmoved.deadline < today

  claim is_no_later(found.own, without.own)
  claim if found.unmoved == without.unmoved { found.own == without.own }

  if fitted.plus_days(1) is some(next_day) {
    (first, from, other_from) = (max(today, next_day), found.unmoved, without.unmoved)
    move = Move { fitted, wanted: from.day, first, last: from.deadline, new_life }
    other = Move { ..move, wanted: other_from.day, last: other_from.deadline }
    moving_keeps_order(closed, found.own.day, move, without.own.day, other)
  }

  prove found.own.day <= without.own.day
  prove time.days_between(fitted, found.own.day.monday())
    <= time.days_between(fitted, without.own.day.monday())
}

// A day that's no later, with a deadline that's no later, is never moved past the other.
proof fn moving_keeps_order(
  closed: ClosedWeeks,
  day: Date,
  move: Move,
  other_day: Date,
  other: Move,
) {
  require is_nearest_open(day, closed, move) and is_nearest_open(other_day, closed, other)
  require other == Move { ..move, wanted: other.wanted, last: other.last }
  require move.fitted <= move.wanted <= other.wanted and move.wanted <= move.last <= other.last
  require time.days_between(move.wanted, move.first) <= 1 or move.last < move.first

  claim day <= other_day
  claim if move == other { day == other_day }
}

proof fn keeps_points(pair: Pair, at: Size) {
  require pair.lacks_uncounted() and at < pair.bank.history.filters.size

  claim identical(
    counted_points(pair.logbook, pair.bank, at),
    counted_points(pair.less_log, pair.less, at),
  )

  filter = pair.bank.history.filters[at]
  prove pair.less.history.filters[at] == filter
  prove pair.less_log.types.get(filter.type_id) == pair.logbook.types.get(filter.type_id)
  (rows, others) = (pair.bank.history.life(at).readings, pair.less.history.life(at).readings)
  if at != pair.index { prove identical(rows, others) }
  if at == pair.index and pair.logbook.types.get(filter.type_id) is some(filter_type) {
    correction = Correction {
      common_flow: pair.bank.housing.common_flow,
      exponent: filter_type.exponent,
    }

    uncounted_reading_alters_no_curve(correction, rows, others, pair.row, filter.fitted)
  }
}

proof fn keeps_borrowed_curve(pair: Pair, type_id: Int, count: Size) {
  require pair.lacks_uncounted() and count <= pair.bank.history.filters.size
  require pair.less.history.filters == pair.bank.history.filters

  claim identical(
    curve_to_borrow(pair.logbook, pair.bank, type_id, count),
    curve_to_borrow(pair.less_log, pair.less, type_id, count),
  )

  if count > 0 {
    keeps_points(pair, count - 1)
    keeps_borrowed_curve(pair, type_id, count - 1)
  }
}
