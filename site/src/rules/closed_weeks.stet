// The weeks in which nobody can get at the filters.
import time { Date }
import ./dates { add_days }
import ./readings { Day }

// A week is known by its Monday. January 1, 1990 was one, so every Day's Monday is a Day too.
pub type Monday = Day where it.weekday() == 1
pub type ClosedWeeks = Set<Monday>

pub fn is_closed(closed: ClosedWeeks, day: Date) -> Bool {
  claim result == any monday in closed { 0 <= time.days_between(monday, day) <= 6 }

  closed.has(Monday.of(day.monday()) else return false)
}

// A change that's `wanted` on one day, and may be moved from `first` to `last`. The filter that it
// takes out was `fitted` on that day, and the one that it puts in may be kept for `new_life` days.
pub data Move { fitted: Date, wanted: Date, first: Date, last: Date, new_life: Size }

// Whether a change on this day does any good: its filter is at least halfway to the wanted day, or
// the new one gets through the closure. This says so apart from the code.
pub spec fn is_worth_moving(move: Move, closed: ClosedWeeks, day: Date) -> Bool {
  time.days_between(move.fitted, day) >= time.days_between(day, move.wanted) or any open: Date {
    move.wanted <= open
      and not is_closed(closed, open)
      and time.days_between(day, open) <= move.new_life
  }
}

pub spec fn may_move_to(move: Move, closed: ClosedWeeks, day: Date) -> Bool {
  move.first <= day <= move.last
    and not is_closed(closed, day)
    and (day > move.wanted or is_worth_moving(move, closed, day))
}

// Whether `day` is the nearest that the change may move to, and the later of two. If the wanted day
// is open, or there's none to move to, it has to be the wanted day itself.
pub spec fn is_nearest_open(day: Date, closed: ClosedWeeks, move: Move) -> Bool {
  if not is_closed(closed, move.wanted) { return day == move.wanted }
  (day == move.wanted or may_move_to(move, closed, day)) and every other: Date {
    if may_move_to(move, closed, other) {
      day != move.wanted and is_as_near(day, other, move.wanted)
    }
  }
}

spec fn is_as_near(day: Date, other: Date, wanted: Date) -> Bool {
  (near, far) = (time.days_between(wanted, day).abs(), time.days_between(wanted, other).abs())
  near < far or (near == far and day >= other)
}

// Moves a day that's closed to the nearest open one that it may have, if there is one.
pub fn nearest_open(closed: ClosedWeeks, move: Move) -> Date {
  claim is_nearest_open(result, closed, move)

  wanted = move.wanted
  if not is_closed(closed, wanted) { return wanted }
  lowest = max(time.days_between(wanted, move.first), -most_days_early(closed, move))
  highest = time.days_between(wanted, move.last)
  for distance in 1..=max(-lowest, highest) {
    invariant every other: Date {
      if time.days_between(wanted, other).abs() < distance { not may_move_to(move, closed, other) }
    }

    if lowest <= distance <= highest {
      later = add_days(wanted, distance)
      if not is_closed(closed, later) { return later }
    }

    if lowest <= -distance <= highest {
      earlier = add_days(wanted, -distance)
      if not is_closed(closed, earlier) { return earlier }
    }
  }

  wanted
}

// A change may go back to its filter's halfway day, or further if the new one would still last
// until the closure ends.
fn most_days_early(closed: ClosedWeeks, move: Move) -> Size {
  claim every day: Date {
    if day < move.wanted {
      is_worth_moving(move, closed, day) == (time.days_between(day, move.wanted) <= result)
    }
  }

  half_life = max(0, time.days_between(move.fitted, move.wanted)) / 2
  for days_closed in 0..move.new_life - half_life {
    invariant every day: Date {
      if 0 <= time.days_between(move.wanted, day) < days_closed { is_closed(closed, day) }
    }

    if not is_closed(closed, add_days(move.wanted, days_closed)) {
      return move.new_life - days_closed
    }
  }

  half_life
}
