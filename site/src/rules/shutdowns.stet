// When each air handler is shut down, and which of its banks are changed then. This goes by each
// bank's own plan alone.
import time { Date }
import ./changes { Change, calendar_end, change_on, next_own_day }
import ./closed_weeks { ClosedWeeks }
import ./costs { days_per_year }
import ./dates { sunday_of }
import ./forecast { Forecast }
import ./plant { Handler }

// The week from `first_day` to `last_day` is for the banks whose suggested change this is.
pub data Shutdown {
  handler: Handler,
  day: Date,
  first_day: Date,
  last_day: Date,
  changes: List<Change>,
}

pub fn Shutdown.is_suggested_for(self, bank_id: Int) -> Bool {
  @changes.any(it => it.bank_id == bank_id and it.is_first)
}

// Whether this could be the bank's suggested change. This says so apart from the code.
pub spec fn Shutdown.suits(self, forecast: Forecast, today: Date) -> Bool {
  today <= @day
    and (@day <= forecast.own.day or @day == today)
    and (@day >= forecast.own.day or is_worth_joining(forecast, @day))
    and @day <= @last_day
    and time.days_between(@day.monday(), @last_day) <= 6
    and (@last_day <= forecast.own.deadline or @last_day == @day)
}

// Whether the filter in service is at least halfway to its own day, and wastes less by being
// changed on this one than a shutdown costs.
pub spec fn is_worth_joining(forecast: Forecast, day: Date) -> Bool {
  opaque

  cost = F64(forecast.handler?.shutdown_cost else 0)
  (age, own_age) = (forecast.age_on(day), forecast.age_on(forecast.own.day))
  early = cost_of_changing_at(forecast, age) else return false
  on_time = cost_of_changing_at(forecast, own_age) else return false
  age >= own_age - age and (early - on_time) * F64(age) / 365.0 < cost
}

spec fn cost_of_changing_at(forecast: Forecast, age: Int) -> F64? {
  if forecast.curve is none { return forecast.prices.change * 365.0 / F64(age) }
  forecast.costs.get(age)?.total()
}

pub spec fn Shutdown.suits_its_banks(self, forecasts: [Forecast], today: Date) -> Bool {
  opaque

  every change in @changes {
    not change.is_first or any it in forecasts { it.id == change.bank_id and @suits(it, today) }
  }
}

// Returns those of the calendar's twelve months, one handler after another.
pub fn shutdowns_of(forecasts: [Forecast], closed: ClosedWeeks, today: Date) -> List<Shutdown> {
  claim every shutdown in result { shutdown.suits_its_banks(forecasts, today) }

  var shutdowns = List<Shutdown>()
  for id in Set.of(forecasts.filter_map(it => it.bank.housing.handler_id)) {
    shutdowns.append(shutdowns_at(id, forecasts, closed, today))
  }

  shutdowns
}

// The filter that a bank has as the year goes by. The first is the one that's in service now.
type Stint { forecast: read Forecast, fitted: Date, own_day: Date, is_first: Bool }
  claim if @is_first {
    @fitted == @forecast.loading.life.filter.fitted and @own_day == @forecast.own.day
  }

spec fn is_among(forecast: Forecast, forecasts: [Forecast]) -> Bool {
  opaque

  any it in forecasts { identical(it, forecast) }
}

fn shutdowns_at(
  handler_id: Int,
  forecasts: [Forecast],
  closed: ClosedWeeks,
  today: Date,
) -> List<Shutdown> {
  claim every shutdown in result { shutdown.suits_its_banks(forecasts, today) }

  var stints = List<Stint>()
  for forecast in forecasts {
    if forecast.bank.housing.handler_id != handler_id { continue }
    fitted = forecast.loading.life.filter.fitted
    stints.push(Stint { forecast, fitted, own_day: forecast.own.day, is_first: true })
  }

  // The banks are listed in the log's order, whatever order their forecasts came in.
  stints.sort_by(it => it.forecast.id)

  var shutdowns = List<Shutdown>()
  while stints.min_by(it => it.own_day) is some(soonest) {
    invariant every it in stints { is_among(it.forecast, forecasts) }
    invariant every it in shutdowns { it.suits_its_banks(forecasts, today) }

    day = max(soonest.own_day, today)
    if day > calendar_end(today) { break }
    handler = soonest.forecast.handler else panic("every bank's handler is on record")
    shutdown = shutdown_on(day, handler, stints)
    proof suits_those_taken(shutdown, stints, forecasts, today)
    shutdowns.push(shutdown)
    stints = stints.filter_map(it => it.after(day, closed))
  }

  shutdowns
}

// Rounding can put a waste that equals the shutdown's cost a hair under it.
const hair = 1e-6

fn Stint.is_taken_on(self, day: Date) -> Bool {
  claim if result and @is_first and day < @own_day { is_worth_joining(@forecast, day) }

  if @own_day <= day { return true }
  (age, own_age) = (time.days_between(@fitted, day), time.days_between(@fitted, @own_day))
  2 * age >= own_age and saving_at(@forecast, age, own_age) > hair
}

// What a bank has after that day's shutdown. If its filters wouldn't last a week, no more are
// planned.
fn Stint.after(self, day: Date, closed: ClosedWeeks) -> Stint? {
  if not @is_taken_on(day) { return self }
  Stint {
    forecast: @forecast,
    fitted: day,
    own_day: try next_own_day(@forecast, day, closed),
    is_first: false,
  }
}

// The shutdown's cost, less the waste of changing a filter at `age` in place of `own_age`.
pub fn saving_at(forecast: Forecast, age: Int, own_age: Int) -> F64 {
  extra = yearly_cost(forecast, age) - yearly_cost(forecast, own_age)
  F64(forecast.handler?.shutdown_cost else 0) - extra * F64(age) / days_per_year
}

fn yearly_cost(forecast: Forecast, age: Int) -> F64 {
  if forecast.curve is none { return forecast.prices.change * days_per_year / F64(age) }
  forecast.costs[age].total()
}

fn shutdown_on(day: Date, handler: Handler, stints: [Stint]) -> Shutdown {
  claim result.day == day and result.is_of(stints)

  taken = stints.filter(it => it.is_taken_on(day))
  var first_day = day.monday(), last_day = sunday_of(day)
  for at, stint in taken {
    invariant day <= last_day and time.days_between(day.monday(), last_day) <= 6
    invariant every it in taken[..at] {
      not it.is_first or last_day <= it.forecast.own.deadline or last_day == day
    }

    // A later filter's limits are only a guess, for the budget.
    if not stint.is_first { continue }
    first_day = max(first_day, stint.fitted)

    // A deadline before the shutdown is an overdue bank's, so the others are due at once.
    last_day = min(last_day, max(stint.forecast.own.deadline, day))
  }

  changes = taken.map(it => change_on(it.forecast, day, it.is_first))
  prove every it in taken {
    not it.is_first or day >= it.own_day or is_worth_joining(it.forecast, day)
  }

  prove every change in changes {
    any it in taken {
      it.forecast.id == change.bank_id and it.is_first == change.is_first
    }
  }

  Shutdown { handler, day, first_day, last_day, changes }
}

// Whether each first change is of one of these filters, and its day and week allow for that filter.
spec fn Shutdown.is_of(self, stints: [Stint]) -> Bool {
  @day <= @last_day
    and time.days_between(@day.monday(), @last_day) <= 6
    and every change in @changes {
      not change.is_first or any it in stints {
        it.forecast.id == change.bank_id
          and it.is_first
          and (@day >= it.own_day or is_worth_joining(it.forecast, @day))
          and (@last_day <= it.forecast.own.deadline or @last_day == @day)
      }
    }
}

proof fn suits_those_taken(
  shutdown: Shutdown,
  stints: [Stint],
  forecasts: [Forecast],
  today: Date,
) {
  require shutdown.is_of(stints) and today <= shutdown.day
  require every it in stints { is_among(it.forecast, forecasts) }
  require every it in stints { shutdown.day <= it.own_day or shutdown.day == today }

  claim shutdown.suits_its_banks(forecasts, today)
}
