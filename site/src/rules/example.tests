import ./fixtures { day }
import ./forecast { Urgency, forecasts_of }

// A shutdown's cost moves the own day of AHU-1's prefilter out of this week.
test "the example's banks show every urgency if they're planned alone, whatever the day of the week" {
  today = day(each(0..7))
  var logbook = example_logbook(today)
  expect forecasts_of(logbook, today).map(it => it.urgency(today))
    == [:overdue, :soon, :soon, :later, :later, :later, :later, :later]
  for id in logbook.handlers.keys() { logbook.remove_handler(id) }

  forecasts = forecasts_of(logbook, today)
  expect Urgency.all.all(urgency => forecasts.any(it => it.urgency(today) == urgency))
}

test "through changing fan speeds and noise, each curve finds the clogging that was made up" {
  for found in forecasts_of(example_logbook(day(0)), day(0)) {
    story = stories.first_where(it => it.housing.name == found.bank.housing.name)
      else panic("it has a story")
    (_, product) = story.changes.last() else panic("it has a filter")
    curve = found.curve else panic("it has readings")
    age = found.age_on(found.plan.day)
    truth = product.clean * (story.dust * F64(age) / 7.0 / product.doubling).exp2()
    expect (curve.at(age) / truth - 1.0).abs() < 0.05
  }
}

test "there's an example on any date" (today: Date) {
  expect example_logbook(today).banks.size == 8
}

test "the banks of AHU-1 and AHU-2 have handlers, and AHU-1's share their next shutdown" {
  today = day(each(0..7))
  forecasts = forecasts_of(example_logbook(today), today).sorted_by(it => it.id)
  expect forecasts.map(it => it.id) == [7, 8, 9, 10, 11, 12, 13, 14]
  expect forecasts.map(it => it.handler?.name else "")
    == ["AHU-1", "AHU-1", "AHU-2", "AHU-2", "", "", "", ""]
  expect forecasts[..4].all(it => it.handler?.shutdown_cost == 150)
  expect forecasts[0].plan.day == forecasts[1].plan.day
}
