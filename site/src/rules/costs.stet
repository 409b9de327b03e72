// What a bank costs in a year, which depends on how long each of its filters is kept.
import ./curve { Curve }

pub const days_per_year = 365.0

// The price of one change, and of pushing the air through one pascal for one day.
pub data Prices { change: F64, pascal_day: F64 }

// A fan's power in watts is its flow in m³/s, times the pressure, over its efficiency.
pub fn kwh_per_pascal_day(flow: Int, hours_per_week: Int, efficiency_percent: Int) -> F64 {
  watts = F64(flow) / 3600.0 / (F64(efficiency_percent) / 100.0)
  watts / 1000.0 * F64(hours_per_week) / 7.0
}

pub data YearlyCost { electricity: F64, changes: F64 }

pub fn YearlyCost.total(self) -> F64 { @electricity + @changes }

// Returns the yearly cost of changing at each age from 0 to `last_age`. A filter can't be changed
// more than once a day, so age 0 costs the same as age 1.
pub fn yearly_costs(curve: Curve, prices: Prices, last_age: Size) -> List<YearlyCost> {
  claim result.size == last_age + 1

  var costs = List<YearlyCost>(), pascal_days = mean_pressure(curve, 1)
  for age in 0..=last_age {
    if age > 1 { pascal_days += mean_pressure(curve, age) }
    lives_per_year = days_per_year / F64(max(age, 1))
    costs.push(YearlyCost {
      electricity: pascal_days * prices.pascal_day * lives_per_year,
      changes: prices.change * lives_per_year,
    })
  }

  costs
}

// The pressure during the day that ends at this age.
fn mean_pressure(curve: Curve, age: Int) -> F64 { (curve.at(age - 1) + curve.at(age)) / 2.0 }

// Whether no age from `first` to `last` costs less than `best`, and every later one costs more.
pub spec fn is_last_cheapest(costs: [YearlyCost], first: Int, last: Int, best: Int) -> Bool {
  0 <= first <= best <= last < costs.size
    and (best == first or costs[best].total() <= costs[first].total())
    and every age in first..best { not (costs[age].total() < costs[best].total()) }
    and every age in best + 1..=last { not (costs[age].total() <= costs[best].total()) }
}

// Of ages that cost the same, this takes the latest, which throws the fewest filters away.
pub fn cheapest_age(costs: [YearlyCost], first: Size, last: Size) -> Size {
  require first <= last < costs.size

  claim is_last_cheapest(costs, first, last, result)

  var best = first
  for age in first..=last {
    if costs[age].total() <= costs[best].total() { best = age }
  }

  best
}
