// Chooses the week in which to change a filter.
import time { Date }
import ./costs { YearlyCost, cheapest_age, is_last_cheapest }
import ./curve { Curve }
import ./dates { add_days }
import ./readings { Day }

pub type MaxPressure = Int where 1 <= it <= 5000, "Enter a pressure from 1 to 5000 Pa."
pub type MaxWeeks = Int where 1 <= it <= 780, "Enter from 1 to 780 weeks."
pub data Limits { pressure: MaxPressure, weeks: MaxWeeks }

pub fn Limits.max_age(self) -> Size { @weeks * 7 }

// What it is that a filter runs into first.
pub type Bound = max_age | projected_limit | measured_limit

// The greatest age, in days, to which a filter may be kept.
pub data Deadline { age: Size, bound: Bound }

// Whether the curve stays at or under the pressure limit, from the filter's first day to this age.
pub spec fn stays_under(curve: Curve, limits: Limits, last_age: Int) -> Bool {
  every age in 1..=last_age { curve.at(age) <= F64(limits.pressure) }
}

// `measured` is the age at which a reading reached the limit. That ends a filter's life, even if
// the curve smooths it away.
pub fn deadline(curve: Curve?, limits: Limits, measured: Size? = none) -> Deadline {
  claim result.age <= limits.weeks * 7
  claim if curve is some(known) { stays_under(known, limits, result.age) }
  claim if measured is some(age) { result.age <= age }

  // It's no earlier than it has to be.
  claim match result.bound {
    :max_age => result.age == limits.weeks * 7
    :projected_limit => curve is some(known) and not stays_under(known, limits, result.age + 1)
    :measured_limit => measured == result.age
  }

  var found = Deadline { age: limits.max_age(), bound: :max_age }
  if curve is some(known) and last_age_under_limit(known, limits) is some(age) {
    found = Deadline { age, bound: :projected_limit }
  }

  if measured is some(age) and age <= found.age { found = Deadline { age, bound: :measured_limit } }
  found
}

// Returns none if the filter gets too old first.
fn last_age_under_limit(curve: Curve, limits: Limits) -> Size? {
  for age in 1..=limits.max_age() {
    if not (curve.at(age) <= F64(limits.pressure)) { return age - 1 }
  }

  none
}

// The greatest age that the limits allow, going by the curve alone.
pub fn longest_life(curve: Curve, limits: Limits) -> Size {
  claim result <= limits.weeks * 7 and stays_under(curve, limits, result)
  claim result == limits.weeks * 7 or not stays_under(curve, limits, result + 1)

  deadline(curve, limits).age
}

// The change is suggested for `day`, and may be made from `first_day` to `last_day`. That's the
// Monday and Sunday of its week, unless the filter was fitted or has its deadline within it.
pub data Plan { day: Date, first_day: Date, last_day: Date, deadline: Date }

// Whether the plan's day is the cheapest from today to its deadline. With no costs, or once the
// deadline has passed, it has to be the deadline itself.
pub spec fn is_cheapest(plan: Plan, fitted: Day, costs: [YearlyCost], today: Date) -> Bool {
  (age, last_age) = (time.days_between(fitted, plan.day), time.days_between(fitted, plan.deadline))
  earliest = max(0, time.days_between(fitted, today))
  if costs.is_empty() or earliest > last_age { return age == last_age }
  is_last_cheapest(costs, earliest, last_age, age)
}

// Whether the plan is all of its day's week, less any days before the fitting or past the deadline.
pub spec fn is_whole_week(plan: Plan, fitted: Day) -> Bool {
  monday = time.days_between(fitted, plan.day.monday())
  time.days_between(fitted, plan.first_day) == max(monday, 0)
    and time.days_between(fitted, plan.last_day)
      == min(monday + 6, time.days_between(fitted, plan.deadline))
}

// Suggests the cheapest day from today to the deadline. With no costs, or once the deadline has
// passed, it suggests the deadline itself.
pub fn suggest(fitted: Day, last_age: Size, costs: [YearlyCost], today: Date) -> Plan {
  require costs.is_empty() or last_age < costs.size

  claim time.days_between(fitted, result.deadline) == last_age
  claim is_cheapest(result, fitted, costs, today) and is_whole_week(result, fitted)

  earliest = time.days_between(fitted, today).clamp(0, last_age)
  best = if costs.is_empty() { last_age } else { cheapest_age(costs, earliest, last_age) }
  week_at(fitted, best, last_age)
}

// The week in which a filter is `age` days old, if it may be kept until `last_age`.
pub fn week_at(fitted: Day, age: Int, last_age: Int) -> Plan {
  day = add_days(fitted, age)
  monday = age - (day.weekday() - 1)
  Plan {
    day,
    first_day: add_days(fitted, max(monday, 0)),
    last_day: add_days(fitted, min(monday + 6, last_age)),
    deadline: add_days(fitted, last_age),
  }
}
