import ./fixtures { day, reading }

const square = Correction { common_flow: 3600, exponent: 2 }

fn converts(exponent: Exponent, taken: Reading, expected: F64) -> Bool {
  pressure = Correction { common_flow: 3600, exponent }.apply(taken) else return false
  pressure.is_near(expected, 1e-9)
}

test "a reading is converted by the ratio of the flows, to the filter's power" {
  expect converts(1.5, reading(0, 80.5), 80.5)
  expect converts(1, reading(0, 40, flow: 1800), 80.0)
  expect converts(2, reading(0, 40, flow: 1800), 160.0)
  expect converts(1.5, reading(0, 10, flow: 900), 80.0)
  expect converts(2, reading(0, 160, flow: 7200), 40.0)
}

test "a reading counts from a fifth of the common flow" {
  expect square.standing_alone(reading(0, 4, flow: 720)) == :counted
  expect square.standing_alone(reading(0, 4, flow: 719)) == :fan_too_slow
  expect square.standing_alone(reading(0, 4, flow: 0)) == :fan_stopped
}

test "only the readings that count become points" {
  taken = [
    reading(3, 50),
    reading(10, 300, flow: 0),
    reading(17, 0),
    Reading { ..reading(24, 400), is_set_aside: true },
    reading(31, 15, flow: 1800),
  ]
  expect points_of(square.assess_all(taken), day(3)).map(it => (it.age, it.pressure))
    == [(0, 50.0), (28, 60.0)]
}

// Returns the positions of the sudden drops among pressures that were read a day apart.
fn drops_in(pressures: [Pascals], flow: Flow = 3600) -> List<Int> {
  taken = List.filled_by(pressures.size, at => reading(at, pressures[at], flow: flow))
  found = square.assess_all(taken)
  List.filled_by(found.size, at => at).filter(at => found[at].standing == :sudden_drop)
}

test "a sudden drop is far below both of the last two readings that count" {
  expect drops_in([100, 110, 74.9]) == [2] and drops_in([110, 100, 74.9]) == [2]
  expect drops_in([100, 110, 75]) == [] and drops_in([110, 100, 75]) == []
  expect drops_in([100, 110, 10, 0, 11, 12, 120]) == [2, 4, 5]
  expect drops_in([50, 100, 110, 60]) == [3]
}

test "the first two readings aren't judged, and it takes two high ones to shut out the rest" {
  expect drops_in([100, 10, 11]) == [] and drops_in([0, 100, 10]) == []
  expect drops_in([100, 1000, 110, 120]) == []
  expect drops_in([100, 1000, 1100, 120, 130]) == [3, 4]
}

test "exactly three quarters counts, however the conversion rounds" {
  flow: Flow = each(3600, 2700, 1111)
  for quarter in 1..=12_500 {
    (high, low) = (Tenths.units(4 * quarter), Tenths.units(3 * quarter))
    expect drops_in([high, high, low], flow: flow) == []
    expect drops_in([high, high, low - 0.1], flow: flow) == [2]
  }
}
