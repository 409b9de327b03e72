// Places values on a chart. Positions are percentages of the plot from its top left corner, so a
// chart fits any width without its text being stretched.

// The age in days at the right edge, and the values at the bottom and the top.
pub data Scale { last_age: Int, bottom: F64 = 0.0, top: F64 }

pub fn Scale.x(self, age: Int) -> F64 { (100.0 * F64(age) / F64(max(@last_age, 1))).round_to(2) }

// A value that's far off the chart is brought near it, since browsers drop paths with huge numbers.
pub fn Scale.y(self, value: F64) -> F64 {
  (100.0 * (@top - value) / (@top - @bottom)).clamp(-1000.0, 1000.0).round_to(2)
}

const max_steps = 80

// Returns the points of a polyline that follows `value_at` from one age to another.
pub fn Scale.line(self, first: Int, last: Int, value_at: fn(Int) -> F64) -> Text {
  steps = (last - first).clamp(1, max_steps)
  ages = List.filled_by(steps + 1, step => first + (last - first) * step / steps)
  ages.map(age => "{@x(age)},{@y(value_at(age))}").join(" ")
}

expect Scale { last_age: 2, top: 200.0 }.line(0, 2, age => 50.0 * F64(age + 1))
  == "0,75 50,50 100,25"
