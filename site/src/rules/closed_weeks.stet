// The weeks in which nobody can get at the filters.
import time { Date }
import ./plan { at_age }
import ./readings { Day }

// A week is known by its Monday. January 1, 1990 was one, so every Day's Monday is a Day too.
pub type Monday = Day where it.weekday() == 1
pub type ClosedWeeks = Set<Monday>

pub fn is_closed(closed: ClosedWeeks, day: Date) -> Bool {
  claim result == any monday in closed { 0 <= time.days_between(monday, day) <= 6 }

  closed.has(Monday.of(day.monday()) else return false)
}

// Whether `day` is the open day from `first` to `last` that's nearest to the wanted one, and the
// later of two. If the wanted day is open, or none of those is, it has to be the wanted day itself.
pub spec fn is_nearest_open(
  day: Date,
  closed: ClosedWeeks,
  wanted: Date,
  first: Date,
  last: Date,
) -> Bool {
  if not is_closed(closed, wanted) { return day == wanted }
  (day == wanted or (first <= day <= last and not is_closed(closed, day))) and every other: Date {
    if first <= other <= last and not is_closed(closed, other) {
      day != wanted and is_as_near(day, other, wanted)
    }
  }
}

spec fn is_as_near(day: Date, other: Date, wanted: Date) -> Bool {
  (near, far) = (time.days_between(wanted, day).abs(), time.days_between(wanted, other).abs())
  near < far or (near == far and day >= other)
}

// Moves a day that's closed to the nearest open one from `first` to `last`, if there is one.
pub fn nearest_open(closed: ClosedWeeks, wanted: Date, first: Date, last: Date) -> Date {
  claim is_nearest_open(result, closed, wanted, first, last)

  if not is_closed(closed, wanted) { return wanted }
  (lowest, highest) = (time.days_between(wanted, first), time.days_between(wanted, last))
  for distance in 1..=max(-lowest, highest) {
    invariant every other: Date {
      if first <= other <= last and time.days_between(wanted, other).abs() < distance {
        is_closed(closed, other)
      }
    }

    if lowest <= distance <= highest {
      later = at_age(wanted, distance)
      if not is_closed(closed, later) { return later }
    }

    if lowest <= -distance <= highest {
      earlier = at_age(wanted, -distance)
      if not is_closed(closed, earlier) { return earlier }
    }
  }

  wanted
}
