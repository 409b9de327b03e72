// Drawn buildings with two handlers and closed weeks, against a plain model that goes through the
// year day by day.
import ./calendar { months_ahead }
import ./fixtures {
  Closures, Service, add_readings, bag, closed_days, day, final_id, handler_logbook, on, pre,
  pre_id, read_twice, reading, today, with_closed,
}
import ./forecast { forecast_of }
import ./history { Filter }
import ./logbook { Logbook }
import ./plan { Limits, MaxWeeks, Plan }
import ./plant { FilterType, Housing, Money }
import ./readings { Tenths }
import ./suggestion { suggestions_of }

type Place = north | south | no_handler

table Term | weeks: MaxWeeks {
  week     | 1
  quarter  | 13
  half     | 26
  year     | 52
  years    | 104
}

table Cost | amount: Money {
  free     | 0
  usual    | 150
  dear     | 5000
}

// The filter was fitted `age` days ago. If it has been read, it has since gone up `rise` pascals.
data Draw { place: Place, term: Term, age: u8, rise: u8? }
type Draws = List<Draw> where 2 <= it.size <= 8

// The log and the model are as of the day `start`, which is one of this week's.
fn logbook_of(draws: Draws, costs: (Cost, Cost), start: Int) -> Logbook {
  var logbook = Logbook()
  handler_ids = [("North", costs.0), ("South", costs.1)].map(
    ((name, cost)) => logbook.add_handler(Handler { name, shutdown_cost: cost.amount })
  )
  for at, draw in draws {
    limits = Limits { pressure: 250, weeks: draw.term.weeks }
    type_id = logbook.add_type(FilterType { ..bag, name: "Type {at}", limits })
    housing = Housing { ..pre, name: "Bank {at}", handler_id: handler_ids.get(Int(draw.place)) }
    id = logbook.add_bank(housing, Filter { fitted: day(start - draw.age), type_id })
    rise = draw.rise else continue
    latest = reading(start, Tenths.units(600 + 10 * Int(rise)), flow: 20_000)
    add_readings(edit logbook, [reading(start - draw.age, 60, flow: 20_000), latest], bank_id: id)
  }

  logbook
}

// One bank in the model, whose days are numbers.
data Modeled { alone: Forecast, week: Plan, fitted: Int, own: Int?, changes: List<Int> = [] }

fn number_of(date: Date) -> Int { time.days_between(day(0), date) }

// A change costs 340 without the shutdown. With no curve the sums are whole, so that ties are
// exact.
fn joins(bank: Modeled, now: Int, own: Int, cost: Int) -> Bool {
  (age, own_age) = (now - bank.fitted, own - bank.fitted)
  if age < own_age - age { return false }
  if bank.alone.curve is none { return (340 + cost) * (own_age - age) < cost * own_age }
  costs = bank.alone.costs
  (costs[age].total() - costs[own_age].total()) * F64(age) / 365.0 < F64(cost) - 1e-9
}

// The calendar of any day in March 2027 ends then.
const last_number = on("2028-02-29")

// Whether a new filter would be within its limits at this age.
fn lasts(alone: Forecast, age: Int) -> Bool {
  age <= 7 * alone.loading.filter_type.limits.weeks and (alone.curve?.at(age) else 0.0) <= 250.0
}

// Day 0 is a Monday, and `closed` has the closed weeks' Mondays.
fn moved(alone: Forecast, fitted: Int, wanted: Int, first: Int, last: Int, closed: [Int]) -> Int {
  if not closed.has(wanted - wanted % 7) { return wanted }
  var reopening = wanted - wanted % 7
  while closed.has(reopening) { reopening += 7 }

  var open_days = List<Int>()
  for number in first..=last {
    if closed.has(number - number % 7) { continue }
    is_halfway = number - fitted >= wanted - number
    if number > wanted or is_halfway or lasts(alone, reopening - number) { open_days.push(number) }
  }

  open_days.min_by(it => ((it - wanted).abs(), -it)) else wanted
}

// The logbook has no closed weeks, so the model moves each day for itself.
fn modeled(logbook: Logbook, id: Int, closed: [Int], start: Int) -> Modeled {
  alone = forecast_of(logbook, id, logbook.banks[id], day(start))
  (fitted, limit) = (number_of(alone.bank.history.current().fitted), number_of(alone.own.deadline))
  own = moved(alone, fitted, number_of(alone.own.day), max(start, fitted + 1), limit, closed)
  monday = own - own % 7
  week = Plan {
    day: day(own),
    first_day: day(max(monday, fitted)),
    last_day: day(min(monday + 6, limit)),
    deadline: day(limit),
  }

  Modeled { alone, week, fitted, own }
}

fn Modeled.change_on(edit self, now: Int, closed: [Int]) {
  @changes.push(now)
  @fitted = now
  oldest = now + 7 * @alone.loading.filter_type.limits.weeks
  @own = if @alone.curve is none {
    moved(@alone, now, oldest, now + 1, oldest, closed)
  } else {
    @alone.cycle.map(it => moved(@alone, now, now + it.age, now + 1, now + it.longest, closed))
  }
}

fn model_of(logbook: Logbook, handler_id: Int, closed: [Int], start: Int) -> List<Modeled> {
  var banks = List<Modeled>()
  for id, bank in logbook.banks {
    if bank.housing.handler_id == handler_id { banks.push(modeled(logbook, id, closed, start)) }
  }

  cost = logbook.handlers[handler_id].shutdown_cost.units / 100
  for now in start..=last_number {
    if not banks.any(it => it.own is some(own) and own <= now) { continue }
    for edit bank in banks {
      own = bank.own else continue
      if own <= now or joins(bank, now, own, cost) { bank.change_on(now, closed) }
    }
  }

  banks
}

fn plan_of(bank: Modeled, banks: [Modeled], start: Int) -> Plan {
  own = bank.week
  now = bank.changes.first() else return own
  if own.deadline < day(start) { return own }
  sharing = banks.filter(it => it.changes.first() == now).map(it => it.alone)
  week = day(now).monday().through(day(now + 6)).filter(date => {
    date.monday() == day(now).monday()
      and sharing.all(it => it.bank.history.current().fitted <= date)
      and sharing.all(it => date <= it.own.deadline or date <= day(start))
  })

  Plan { ..own, day: day(now), first_day: week[0], last_day: week[week.size - 1] }
}

test "the shutdowns and the suggested weeks are those of a plain model" (
  draws: Draws,
  costs: (Cost, Cost),
  closures: Closures,
  weekday: u8,
) {
  start = today + Int(weekday) % 7
  logbook = logbook_of(draws, costs, start)
  closed = closed_days(if each(false, true) { closures } else { [] }, today - 7)
  planned = with_closed(logbook, closed)
  suggestions = suggestions_of(planned, day(start))
  shutdowns = shutdowns_of(suggestions.map(it => it.forecast), planned.closed_weeks, day(start))
  for handler_id, handler in logbook.handlers {
    banks = model_of(logbook, handler_id, closed, start)
    here = shutdowns.filter(it => it.handler == handler)
    expect here.map(it => number_of(it.day))
      == Set.of(banks.flat_map(it => it.changes)).map(it => it).sorted()
    for bank in banks {
      id = bank.alone.id
      taking = here.filter(it => it.changes.any(change => change.bank_id == id))
      expect taking.map(it => number_of(it.day)) == bank.changes
      found = suggestions.first_where(it => it.forecast.id == id) else panic("each bank has one")
      expect found.plan == plan_of(bank, banks, start) and found.shutdown == taking.first()
    }
  }

  expect suggestions.all(
    it => it.forecast.handler is not none or (it.plan == it.forecast.own and it.shutdown is none)
  )
}

test "a bank with no handler has the week and the later changes of a plain model" (
  draws: Draws,
  closures: Closures,
  weekday: u8,
) {
  start = today + Int(weekday) % 7
  logbook = logbook_of(draws.map(it => Draw { ..it, place: :no_handler }), (:free, :free), start)
  closed = closed_days(closures, today - 7)
  planned = with_closed(logbook, closed)
  suggestions = suggestions_of(planned, day(start))
  changes = months_ahead(suggestions, planned.closed_weeks, day(start)).flat_map(it => it.changes())
  for found in suggestions {
    var bank = modeled(logbook, found.forecast.id, closed, start)
    for now in start..=last_number {
      if bank.own is some(own) and own <= now { bank.change_on(now, closed) }
    }

    expect found.plan == bank.week and found.forecast.unmoved == bank.alone.own
    expect changes.filter(it => it.bank_id == found.forecast.id).map(it => number_of(it.day))
      == bank.changes
  }
}

// Pre is due 91 days before Final's 364, so Final would waste a quarter of 340 and the shutdown.
test "a bank that would waste just what the shutdown costs doesn't join, however that rounds" {
  for cents in 10_000..10_100 {
    cost = Money.units(cents)
    var logbook = handler_logbook(
      at_pre: Service { fitted: on("2026-09-15") },
      at_final: Service { fitted: on("2026-06-16") },
      cost: cost,
    )
    for (less, does_join) in [(0, false), (1, true)] {
      labor = Money.units(3 * cents - 24_000 - less)
      logbook.edit_housing(final_id, Housing { ..logbook.banks[final_id].housing, labor })
      expect suggestions_of(logbook, day(today))[1].is_brought_forward() == does_join
    }
  }
}

// With two level readings before it, a third of the pressure is a sudden drop. At 50 times the
// flow, the gauge shows the limit and it's still one.
test "a stopped fan or a sudden drop moves no shutdown, and a drop at the limit puts its bank no later" (
  draws: Draws,
  costs: (Cost, Cost),
  closures: Closures,
) {
  closed = closed_days(if each(false, true) { closures } else { [] }, today - 7)
  var logbook = with_closed(logbook_of(draws, costs, today), closed)
  id = logbook.banks.keys()[0]
  level = Tenths.units(600 + 10 * Int(draws[0].rise else 0))
  add_readings(edit logbook, List.filled(2, reading(today, level, flow: 20_000)), bank_id: id)
  before = suggestions_of(logbook, day(today)).sorted_by(it => it.forecast.id)
  taken = each(
    reading(today, 300, flow: 0),
    reading(today, 20, flow: 20_000),
    reading(today, 250, flow: 1_000_000),
  )
  add_readings(edit logbook, [taken], bank_id: id)
  after = suggestions_of(logbook, day(today)).sorted_by(it => it.forecast.id)
  expect after[0].plan.day <= before[0].plan.day
    and after[0].plan.last_day <= before[0].plan.last_day
  if taken.flow < 1_000_000 { expect after.map(it => it.plan) == before.map(it => it.plan) }
}

// Final's filter was fitted 90 days ago, so it's old enough for April 18 but not for today.
test "a sudden drop at the limit moves the shutdown, and a bank that then misses it is never late" {
  var logbook = handler_logbook(at_final: read_twice(on("2026-12-01"), 90, 119))
  expect suggestions_of(logbook, day(today))[1].plan.day == day(on("2027-04-18"))
  add_readings(edit logbook, [reading(today, 150, flow: 200_000)], bank_id: pre_id)
  found = suggestions_of(logbook, day(today))
  expect found[0].forecast.loading.warning() == :sudden_drop
    and found[0].plan.last_day == day(today)
  expect day(on("2027-04-18")) < found[1].plan.day and found[1].plan == found[1].forecast.own
}
