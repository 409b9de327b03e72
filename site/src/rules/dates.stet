// Sums on the days that the page deals in, which are all far from the calendar's ends.
import time { Date }

pub fn add_days(day: Date, count: Int) -> Date {
  claim time.days_between(day, result) == count

  day.plus_days(count) else panic("nothing is planned as far as the year 9999")
}

pub fn sunday_of(day: Date) -> Date { add_days(day.monday(), 6) }
