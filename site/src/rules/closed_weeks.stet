// The weeks in which nobody can get at the filters.
import time { Date }
import ./plan { at_age }
import ./readings { Day }

// A week is known by its Monday. January 1, 1990 was one, so every Day's Monday is a Day too.
pub type Monday = Day where it.weekday() == 1
pub type ClosedWeeks = Set<Monday>

pub fn is_closed(closed: ClosedWeeks, day: Date) -> Bool {
  closed.has(Monday.of(day.monday()) else return false)
}

// Moves a day that's closed to the nearest open one from `first` to `last`, if there is one.
pub fn nearest_open(closed: ClosedWeeks, wanted: Date, first: Date, last: Date) -> Date {
  if not is_closed(closed, wanted) { return wanted }
  (lowest, highest) = (time.days_between(wanted, first), time.days_between(wanted, last))
  for distance in 1..=max(-lowest, highest) {
    for shift in [distance, -distance] {
      if not (lowest <= shift <= highest) { continue }
      day = at_age(wanted, shift)
      if not is_closed(closed, day) { return day }
    }
  }

  wanted
}
