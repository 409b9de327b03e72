import ./fixtures { day }
import ./suggestion { Urgency, suggestions_of }

// A shutdown's cost moves the own day of AHU-1's prefilter out of this week.
test "the example's banks show every urgency if they're planned alone, whatever the day of the week" {
  today = day(each(0..7))
  var logbook = example_logbook(today)
  expect suggestions_of(logbook, today).map(it => it.urgency(today))
    == [:overdue, :soon, :soon, :later, :later, :later, :later, :later]
  for id in logbook.handlers.keys() { logbook.remove_handler(id) }

  suggestions = suggestions_of(logbook, today)
  expect Urgency.all.all(urgency => suggestions.any(it => it.urgency(today) == urgency))
}

test "through changing fan speeds and noise, each curve finds the clogging that was made up" {
  for suggestion in suggestions_of(example_logbook(day(0)), day(0)) {
    found = suggestion.forecast
    story = stories.first_where(it => it.housing.name == found.bank.housing.name)
      else panic("it has a story")
    (_, product) = story.changes.last() else panic("it has a filter")
    curve = found.curve else panic("it has readings")
    age = found.age_on(suggestion.plan.day)
    truth = product.clean * (story.dust * F64(age) / 7.0 / product.doubling).exp2()
    expect (curve.at(age) / truth - 1.0).abs() < 0.05
  }
}

test "there's an example on any date" (today: Date) {
  expect example_logbook(today).banks.size == 8
}

test "the banks of AHU-1 and AHU-2 have handlers, and AHU-1's share their next shutdown" {
  today = day(each(0..7))
  suggestions = suggestions_of(example_logbook(today), today).sorted_by(it => it.forecast.id)
  expect suggestions.map(it => it.forecast.id) == [7, 8, 9, 10, 11, 12, 13, 14]
  expect suggestions.map(it => it.forecast.handler?.name else "")
    == ["AHU-1", "AHU-1", "AHU-2", "AHU-2", "", "", "", ""]
  expect suggestions[..4].all(it => it.forecast.handler?.shutdown_cost == 150)
  expect suggestions[0].plan.day == suggestions[1].plan.day
}
