import ./fixtures { day, reading }

const square = Correction { common_flow: 3600, exponent: 2 }

fn converts(exponent: Exponent, taken: Reading, expected: F64) -> Bool {
  pressure = Correction { common_flow: 3600, exponent }.apply(taken) else return false
  pressure.is_near(expected, 1e-9)
}

test "a reading is converted by the ratio of the flows, to the filter's power" {
  expect converts(1.5, reading(0, 80.5), 80.5)
  expect converts(1, reading(0, 40, flow: 1800), 80.0)
  expect converts(2, reading(0, 40, flow: 1800), 160.0)
  expect converts(1.5, reading(0, 10, flow: 900), 80.0)
  expect converts(2, reading(0, 160, flow: 7200), 40.0)
}

test "a reading counts from a fifth of the common flow" {
  expect square.standing(reading(0, 4, flow: 720)) == :counted
  expect square.standing(reading(0, 4, flow: 719)) == :fan_too_slow
  expect square.standing(reading(0, 4, flow: 0)) == :fan_stopped
}

test "only the readings that count become points" {
  taken = [
    reading(3, 50),
    reading(10, 300, flow: 0),
    reading(17, 0),
    Reading { ..reading(24, 400), is_set_aside: true },
    reading(31, 15, flow: 1800),
  ]
  expect square.points(taken, day(3)).map(it => (it.age, it.pressure)) == [(0, 50.0), (28, 60.0)]
}
