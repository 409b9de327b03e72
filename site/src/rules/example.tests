import ./fixtures { day }
import ./forecast { Urgency, forecasts_of }

test "the example shows every urgency, whatever the day of the week" {
  today = day(each(0..7))
  forecasts = forecasts_of(example_logbook(today), today)
  expect Urgency.all.all(urgency => forecasts.any(it => it.urgency(today) == urgency))
}

test "through changing fan speeds and noise, each curve finds the clogging that was made up" {
  for found in forecasts_of(example_logbook(day(0)), day(0)) {
    story = stories.first_where(it => it.housing == found.bank.housing) else panic("it has a story")
    (_, product) = story.changes.last() else panic("it has a filter")
    curve = found.curve else panic("it has readings")
    age = found.age_on(found.plan.day)
    truth = product.clean * (story.dust * F64(age) / 7.0 / product.doubling).exp2()
    expect (curve.at(age) / truth - 1.0).abs() < 0.05
  }
}

test "there's an example on any date" (today: Date) {
  expect example_logbook(today).banks.size == 8
}
