import ./fixtures { day, filter_fitted, reading }
import ./readings { Tenths }

// A filter that was fitted on day 0, and read on these days.
fn read_on(days: [Int]) -> History {
  var history = History(filter_fitted(0))
  for number in days { history.add_reading(reading(number, 50)) }

  history
}

fn counts(history: History) -> List<Int> {
  List.filled_by(history.filters.size, index => history.life(index).readings.size)
}

test "a change that's logged late takes the readings since then" {
  var history = read_on([21, 0, 14, 7, 28])
  history.fit(filter_fitted(10))
  expect history.life(0).readings.map(it => it.day) == [day(0), day(7)]
  expect history.life(1).readings.map(it => it.day) == [day(14), day(21), day(28)]
  expect history.life(0).removed == day(10) and history.life(1).removed is none
}

test "the day of a change can have a reading of each filter" {
  var history = read_on([0, 10])
  history.fit(filter_fitted(10))
  history.add_reading(reading(10, 20))
  expect counts(history) == [2, 1]
}

test "a reading of the new filter can be logged before its change is" {
  var history = read_on([0, 10])
  history.fit(filter_fitted(10), is_after_readings: false)
  expect counts(history) == [1, 1]
  history.correct_filter(filter_fitted(10), Filter { fitted: day(10), type_id: 2 })
  expect counts(history) == [1, 1]
}

test "readings follow a change that's moved or taken back" {
  var history = read_on([0, 7, 14, 21])
  history.fit(filter_fitted(10))
  history.correct_filter(filter_fitted(10), filter_fitted(20))
  expect counts(history) == [3, 1]
  history.remove_filter(filter_fitted(20))
  expect counts(history) == [4]
}

test "whatever would leave a reading with no filter, or with two, is refused" {
  var history = read_on([0, 7])
  expect history.add_reading(reading(-1, 50)) fails :reading_too_early
  expect history.add_reading(Reading {
    ..reading(0, 50),
    is_before_change: true,
  }) fails :reading_too_early

  expect history.correct_reading(history.choose(0, 1), reading(-7, 50)) fails :reading_too_early
  expect history.fit(filter_fitted(0)) fails :same_day
  expect history.correct_filter(filter_fitted(0), filter_fitted(1)) fails :strands_readings
  expect history.remove_filter(filter_fitted(0)) fails :last_filter
  history.fit(filter_fitted(5))
  expect history.remove_filter(filter_fitted(0)) fails :strands_readings
}

test "of two readings that are alike, one is removed at a time" {
  var history = read_on([7, 7])
  first = history.choose(0, 0)
  history.remove_reading(first)
  expect counts(history) == [1]
  expect history.remove_reading(first) fails :gone
  expect history.correct_reading(first, reading(7, 60)) fails :gone
  left = history.choose(0, 0)
  expect history.remove_reading(Choice { ..left, reading: reading(8, 50) }) fails :gone
  expect history.remove_reading(Choice { ..left, twin: 1 }) fails :gone
}

test "a filter's readings are by day, and within a day as they were logged" {
  var history = read_on([])
  for (number, pressure) in [(7, 3), (0, 2), (7, 1), (0, 4), (7, 2)] {
    history.add_reading(reading(number, Tenths.units(pressure)))
  }

  expect history.life(0).readings.map(it => it.pressure.units) == [2, 4, 3, 1, 2]
}

test "a change that was moved or taken back doesn't stop the first filter from moving to its day" {
  var history = read_on([10])
  history.fit(filter_fitted(10))
  if each(false, true) {
    history.correct_filter(filter_fitted(10), filter_fitted(20))
  } else {
    history.remove_filter(filter_fitted(10))
  }

  history.correct_filter(filter_fitted(0), filter_fitted(10))
  expect history.filters[0] == filter_fitted(10) and counts(history)[0] == 1
}

type Row = Int where 0 <= it <= 3
type OtherEdit = delete(Row) | log(is_high: Bool) | log_next_day

fn one_of_two(is_high: Bool) -> Reading {
  reading(7, if is_high { 51 } else { 50 })
}

// What the engineer saw is all that tells like readings apart.
test "an edit goes ahead just if its day's readings are still as they were seen" (
  logged: List<Bool>,
  row: Row,
  meanwhile: List<OtherEdit>,
) {
  seen = [false, true, false, false].map(it => one_of_two(it)) + logged.map(it => one_of_two(it))
  var history = read_on([])
  for taken in seen { history.add_reading(taken) }

  chosen = history.choose(0, row)
  for other in meanwhile {
    match other {
      :delete(at) => if at < history.readings.size { history.remove_reading(history.choose(0, at)) }
      :log(is_high) => history.add_reading(one_of_two(is_high))
      :log_next_day => history.add_reading(reading(8, 50))
    }
  }

  if history.readings.filter(it => it.day == day(7)) == seen {
    history.remove_reading(chosen)
    expect history.readings.filter(it => it.day == day(7)) == seen[..row] + seen[row + 1..]
  } else {
    expect history.remove_reading(chosen) fails :gone
    expect history.correct_reading(chosen, reading(7, 60)) fails :gone
  }
}
