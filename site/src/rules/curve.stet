// The clogging curve, which gives a filter's pressure at the common flow for any age.
import ./readings { Point }

// At the age `anchor`, the curve has this pressure and rises by `slope` pascals a day. `bend` is
// the rate at which the slope itself grows, so a curve with none is a straight line.
pub data Curve { anchor: F64 = 0.0, pressure: F64, slope: F64, bend: F64 = 0.0 }

// A steep curve would overflow years ahead, so it levels off once it's far past any filter's limit.
const max_growth = 30.0

pub fn Curve.at(self, age: Int) -> F64 {
  max(0.0, @pressure + @slope * bent(F64(age) - @anchor, @bend))
}

fn bent(days: F64, bend: F64) -> F64 {
  if bend < 1e-9 { days } else { min(bend * days, max_growth).expm1() / bend }
}

// The same clogging, with every pressure multiplied by `height` and time running at `pace`.
pub fn Curve.scaled(self, height: F64, pace: F64) -> Curve {
  Curve {
    anchor: @anchor / pace,
    pressure: @pressure * height,
    slope: @slope * height * pace,
    bend: @bend * pace,
  }
}

// How far the points typically are from the curve, as a share of their pressure.
pub fn Curve.scatter(self, points: [Point]) -> F64 {
  squares = points.sum(point => (@at(point.age) / point.pressure - 1.0).powi(2))
  (squares / F64(points.size)).sqrt()
}

pub fn days_spanned(points: [Point]) -> Int {
  ages = points.map(point => point.age)
  (ages.max() else 0) - (ages.min() else 0)
}

const min_points_for_shape = 6

// Fits a curve that never falls, if there are points from at least two days. Filters usually clog
// exponentially, so another shape is only taken when there are enough points to show it.
pub fn fit(points: [Point]) -> Curve? {
  claim (result is none) == (days_spanned(points) == 0)

  if days_spanned(points) == 0 { return none }
  usual = fit_exponential(points)
  if points.size < min_points_for_shape { return usual }
  shaped = fit_any_shape(points) else return usual

  // This is an F-test at about 95%, since one more parameter always fits noise a little better.
  margin = (1.0 + 4.0 / F64(points.size - 3)).sqrt()
  if shaped.scatter(points) * margin < usual.scatter(points) { shaped } else { usual }
}

fn fit_exponential(points: [Point]) -> Curve {
  line = fit_rising_line(points.map(point => Sample { x: F64(point.age), y: point.pressure.ln() }))
  pressure = line.mean_y.exp()
  Curve { anchor: line.mean_x, pressure, slope: pressure * line.slope, bend: line.slope }
}

// Tries shapes from a straight line to a sharp late rise.
fn fit_any_shape(points: [Point]) -> Curve? {
  step = 0.25 / F64(days_spanned(points))
  shapes = List.filled_by(41, count => fit_with_bend(points, F64(count) * step))
  shapes.filter(curve => curve.at(0) > 0.0).min_by(curve => curve.scatter(points))
}

// The weights make an error count by its share of the pressure, as it does in `scatter`.
fn fit_with_bend(points: [Point], bend: F64) -> Curve {
  anchor = F64(points[0].age)
  samples = points.map(point => Sample {
    x: bent(F64(point.age) - anchor, bend),
    y: point.pressure,
    weight: point.pressure.powi(-2),
  })

  line = fit_rising_line(samples)
  Curve { anchor, pressure: line.mean_y - line.slope * line.mean_x, slope: line.slope, bend }
}

data Sample { x: F64, y: F64, weight: F64 = 1.0 }
data Line { mean_x: F64, mean_y: F64, slope: F64 }

// Fits by weighted least squares. Dirt doesn't leave a filter, so a falling line is made level.
fn fit_rising_line(samples: [Sample]) -> Line {
  total = samples.sum(it => it.weight)
  mean_x = samples.sum(it => it.weight * it.x) / total
  mean_y = samples.sum(it => it.weight * it.y) / total
  spread = samples.sum(it => it.weight * (it.x - mean_x).powi(2))
  rise = samples.sum(it => it.weight * (it.x - mean_x) * (it.y - mean_y))
  Line { mean_x, mean_y, slope: max(0.0, rise / spread) }
}
