// One m³/s through a fan that's half efficient takes 2 W for each pascal, and it runs 12 hours a
// day.
expect kwh_per_pascal_day(3600, 84, 50).is_near(0.024, 1e-12)

const straight = Curve { pressure: 50.0, slope: 1.0 }
const prices = Prices { change: 50.0, pascal_day: 0.01 }

test "a year's cost is its mean pressure's electricity, and its share of changes" {
  cost = yearly_costs(straight, prices, 73)[73]
  expect cost.electricity.is_near(86.5 * 3.65, 1e-9)
  expect cost.changes.is_near(5.0 * 50.0, 1e-9)
}

// For a straight line, the best age is the square root of 2 × change / (slope × pascal_day).
test "the cheapest age is the textbook's, or the nearest to it that's allowed" {
  costs = yearly_costs(straight, prices, 365)
  expect cheapest_age(costs, 0, 365) == 100
  expect cheapest_age(costs, 0, 80) == 80
  expect cheapest_age(costs, 120, 365) == 120
}
