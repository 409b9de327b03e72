// Places values on a chart. Positions are percentages of the plot from its top left corner, so a
// chart fits any width without its text being stretched.

// The age in days at the right edge, and the value at the top. Both axes start at zero.
pub data Scale { last_age: Int, top: F64 }

pub fn Scale.x(self, age: Int) -> F64 { (100.0 * F64(age) / F64(max(@last_age, 1))).round_to(2) }

// A value that's far off the chart is brought near it, since browsers drop paths with huge numbers.
pub fn Scale.y(self, value: F64) -> F64 {
  (100.0 * (@top - value) / @top).clamp(-1000.0, 1000.0).round_to(2)
}

const max_steps = 80

// Returns the points of a polyline that follows `value_at` from one age to another.
pub fn Scale.line(self, first: Int, last: Int, value_at: fn(Int) -> F64) -> Text {
  steps = (last - first).clamp(1, max_steps)
  ages = List.filled_by(steps + 1, step => first + (last - first) * step / steps)
  ages.map(age => "{@x(age)},{@y(value_at(age))}").join(" ")
}

// Returns the least of 1, 2, 5, 10, 20 and so on that covers `span` in this many steps.
pub fn round_step(span: F64, steps: Int) -> F64 {
  least = max(span / F64(steps), 1.0)
  decade = 10.0.pow(least.log10().floor())
  decade * ([1.0, 2.0, 5.0].first_where(it => it * decade >= least) else 10.0)
}

// Returns round values from zero to the top, for the grid.
pub fn Scale.levels(self) -> List<F64> {
  step = round_step(@top, 7)
  List.filled_by(8, count => F64(count) * step).filter(it => it <= @top)
}

expect Scale { last_age: 1, top: 280.0 }.levels() == [0.0, 50.0, 100.0, 150.0, 200.0, 250.0]

expect Scale { last_age: 2, top: 200.0 }.line(0, 2, age => 50.0 * F64(age + 1))
  == "0,75 50,50 100,25"
