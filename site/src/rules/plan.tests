import ./costs { Prices, yearly_costs }
import ./fixtures { day }

// This is cheapest at 100 days, which is a Wednesday for a filter that's fitted on day 0.
const straight = Curve { pressure: 50.0, slope: 1.0 }

fn straight_costs() -> List<YearlyCost> {
  yearly_costs(straight, Prices { change: 50.0, pascal_day: 0.01 }, 364)
}

test "the deadline is the earlier of the projected limit and the maximum age" {
  expect deadline(straight, Limits { pressure: 200, weeks: 52 })
    == Deadline { age: 150, bound: :projected_limit }
  expect deadline(straight, Limits { pressure: 200, weeks: 20 })
    == Deadline { age: 140, bound: :max_age }
  expect deadline(none, Limits { pressure: 200, weeks: 52 }).age == 364
  expect deadline(straight, Limits { pressure: 40, weeks: 52 }).age == 0
}

test "the suggestion is the week of the cheapest day" {
  expect suggest(day(0), 150, straight_costs(), day(20))
    == Plan { day: day(100), first_day: day(98), last_day: day(104), deadline: day(150) }
}

test "a deadline cuts its week short" {
  expect suggest(day(0), 71, straight_costs(), day(20))
    == Plan { day: day(71), first_day: day(70), last_day: day(71), deadline: day(71) }
}

test "a filter that's past its cheapest day is to be changed today" {
  expect suggest(day(0), 150, straight_costs(), day(120)).day == day(120)
}

test "the suggestion stays at a deadline that has passed" {
  plan = suggest(day(0), 150, straight_costs(), day(each(151, 20_000)))
  expect plan.day == day(150) and plan.last_day == day(150)
}

test "with no curve, or with nothing to pay, a filter is kept until its deadline" {
  free = yearly_costs(straight, Prices { change: 0.0, pascal_day: 0.0 }, 150)
  expect suggest(day(0), 150, [], day(20)).day == day(150)
  expect suggest(day(0), 150, free, day(20)).day == day(150)
}
