// The best life for filters that all clog alike, which a bank's budget and Compare both go by.
import ./costs { Prices, YearlyCost, cheapest_age, is_last_cheapest, yearly_costs }
import ./curve { Curve }
import ./plan { Limits, longest_life, stays_under }

// The cheapest age at which to change filters that all clog alike, and its cost. `cost_at_limit` is
// for keeping each of them to the `longest` age that its limits allow.
pub data Cycle { age: Size, cost: YearlyCost, longest: Size, cost_at_limit: YearlyCost }

const shortest_cycle = 7

// Returns none for a filter that wouldn't last a week, since nobody would go on fitting those.
pub fn best_cycle(curve: Curve, limits: Limits, prices: Prices) -> Cycle? {
  claim (result is none) == (longest_life(curve, limits) < 7)

  // No budget or comparison rests on keeping filters past their limits.
  claim if result is some(cycle) {
    7 <= cycle.age <= limits.weeks * 7 and stays_under(curve, limits, cycle.age)
  }

  claim if result is some(cycle)
      and yearly_costs(curve, prices, longest_life(curve, limits)) returns all {
    is_last_cheapest(all, 7, all.size - 1, cycle.age)
      and identical(cycle.cost, all[cycle.age])
      and cycle.longest == all.size - 1
      and identical(cycle.cost_at_limit, all[cycle.longest])
  }

  longest = longest_life(curve, limits)
  if longest < shortest_cycle { return none }
  costs = yearly_costs(curve, prices, longest)
  age = cheapest_age(costs, shortest_cycle, longest)
  Cycle { age, cost: costs[age], longest, cost_at_limit: costs[longest] }
}
