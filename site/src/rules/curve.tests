import ./fixtures { day, reading }
import ./readings { Correction, Reading, points_of }

fn point(age: Int, pressure: F64) -> Point { Point { age, pressure, reading: reading(age, 1) } }

// The curve through a reading every ten days, for 100 days.
fn fitted_to(pressure_at: fn(F64) -> F64) -> Curve {
  points = List.filled_by(11, step => point(step * 10, pressure_at(F64(step * 10))))
  fit(points) else panic("there are enough points")
}

test "a curve needs readings from two days" {
  expect fit([]) is none
  expect fit([point(5, 50.0), point(5, 60.0)]) is none
}

test "two readings give an exponential, in either order" {
  curve = fit([point(100, 100.0), point(0, 50.0)]) else panic("there are two days")
  expect curve.at(0).is_near(50.0, 1e-6) and curve.at(200).is_near(200.0, 1e-6)
}

test "the curve follows the shape that the readings show" {
  expect fitted_to(age => 50.0 * (age / 100.0).exp2()).at(200).is_near(200.0, 0.01)
  expect fitted_to(age => 50.0 + age / 2.0).at(200).is_near(150.0, 0.01)

  // This one is nearly level for months, and then climbs. e to the 6th is 403.4.
  expect fitted_to(age => 50.0 + (age / 20.0).exp()).at(120).is_near(453.4, 0.1)
}

test "noise isn't taken for a shape" {
  curve = fitted_to(age => 50.0 * (age / 100.0).exp2() * (1.0 + 0.03 * age.sin()))
  expect curve.at(200).is_near(200.0, 5.0)
}

test "falling readings give a level curve" {
  curve = fit([point(0, 90.0), point(30, 40.0)]) else panic("there are two days")
  expect curve.at(0).is_near(60.0, 1e-6) and curve.at(500).is_near(60.0, 1e-6)
}

test "a scaled curve is higher and sooner" {
  curve = Curve { anchor: 40.0, pressure: 70.0, slope: 0.4, bend: 0.01 }
  expect curve.scaled(3.0, 2.0).at(50).is_near(3.0 * curve.at(100), 1e-9)
}

test "any readings give a finite curve that never falls" (
  correction: Correction,
  taken: List<Reading>,
  age: u16,
) {
  curve = fit(points_of(taken.map(it => correction.assess(it, [])), day(0))) else return
  expect curve.at(age).is_finite() and curve.at(age) <= curve.at(Int(age) + 1)
}
