// The weeks in which nobody can get at the filters.
import time { Date }
import ./readings { Day }

// A week is known by its Monday. January 1, 1990 was one, so every Day's Monday is a Day too.
pub type Monday = Day where it.weekday() == 1
pub type ClosedWeeks = Set<Monday>

pub fn is_closed(closed: ClosedWeeks, day: Date) -> Bool {
  claim result == any monday in closed { 0 <= time.days_between(monday, day) <= 6 }

  closed.has(Monday.of(day.monday()) else return false)
}
