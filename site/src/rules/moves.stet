// Moves a change out of a closed week, be it a bank's next change or one of its later ones.
import time { Date }
import ./closed_weeks { ClosedWeeks, is_closed }
import ./dates { add_days }
import ./plan { Plan, is_whole_week, week_at }
import ./readings { Day }

// A change that's `wanted` on one day, and may be moved from `first` to `last`. The filter that it
// takes out was `fitted` on that day, and the one that it puts in may be kept for `new_life` days.
// That's none if a new one wouldn't last a week.
pub data Move { fitted: Date, wanted: Date, first: Date, last: Date, new_life: Size? }

// A change never moves into the past, past its deadline, or to the day of the fitting, on which no
// second change could be logged.
fn Move.new(fitted: Date, wanted: Date, deadline: Date, today: Date, new_life: Size?) -> Move {
  Move { fitted, wanted, first: max(today, add_days(fitted, 1)), last: deadline, new_life }
}

// Why a change stays in a closed week. It's `too_young` if there are open days before the closure,
// but a change on any of them would do no good.
pub type Obstacle = too_young | no_open_day

// Returns the week for the filter in service, with the obstacle if that week is still closed.
pub fn moved_week(
  unmoved: Plan,
  closed: ClosedWeeks,
  fitted: Day,
  today: Date,
  new_life: Size?,
) -> (Plan, Obstacle?) {
  require fitted <= unmoved.day

  claim is_moved_from(result.0, unmoved, closed, fitted, today, new_life)
    and is_whole_week(result.0, fitted)

  move = Move(fitted, unmoved.day, unmoved.deadline, today, new_life)
  day = nearest_open(closed, move)
  week = week_at(fitted, time.days_between(fitted, day), time.days_between(fitted, move.last))
  (week, if is_closed(closed, day) { obstacle_to(closed, move) } else { none })
}

// Returns the day for a later filter, which is best changed at `best_age`. It may be kept for
// `life` days, and so may the one after it. All of that life is still to come.
pub fn moved_day(fitted: Date, best_age: Size, life: Size, closed: ClosedWeeks) -> Date {
  (wanted, deadline) = (add_days(fitted, best_age), add_days(fitted, life))
  nearest_open(closed, Move(fitted, wanted, deadline, fitted, life))
}

fn obstacle_to(closed: ClosedWeeks, move: Move) -> Obstacle {
  is_open_sooner = move.first.through(move.wanted).any(it => not is_closed(closed, it))
  if is_open_sooner { :too_young } else { :no_open_day }
}

// Whether the week has the open day that's nearest to the unmoved one, of those that it may have.
pub spec fn is_moved_from(
  week: Plan,
  unmoved: Plan,
  closed: ClosedWeeks,
  fitted: Day,
  today: Date,
  new_life: Size?,
) -> Bool {
  next_day = fitted.plus_days(1) else return false
  move = Move {
    fitted,
    wanted: unmoved.day,
    first: max(today, next_day),
    last: unmoved.deadline,
    new_life,
  }

  week.deadline == unmoved.deadline and is_nearest_open(week.day, closed, move)
}

// Whether a change on this day does any good: its filter is at least halfway to the wanted day, or
// the new one gets through the closure. This says so apart from the code.
pub spec fn is_worth_moving(move: Move, closed: ClosedWeeks, day: Date) -> Bool {
  time.days_between(move.fitted, day) >= time.days_between(day, move.wanted) or any open: Date {
    move.wanted <= open
      and not is_closed(closed, open)
      and move.new_life is some(life)
      and time.days_between(day, open) <= life
  }
}

pub spec fn may_move_to(move: Move, closed: ClosedWeeks, day: Date) -> Bool {
  move.first <= day <= move.last
    and not is_closed(closed, day)
    and (day > move.wanted or is_worth_moving(move, closed, day))
}

// Whether `day` is the nearest that the change may move to, and the later of two. If the wanted day
// is open, or there's none to move to, it has to be the wanted day itself.
pub spec fn is_nearest_open(day: Date, closed: ClosedWeeks, move: Move) -> Bool {
  if not is_closed(closed, move.wanted) { return day == move.wanted }
  (day == move.wanted or may_move_to(move, closed, day)) and every other: Date {
    if may_move_to(move, closed, other) {
      day != move.wanted and is_as_near(day, other, move.wanted)
    }
  }
}

spec fn is_as_near(day: Date, other: Date, wanted: Date) -> Bool {
  (near, far) = (time.days_between(wanted, day).abs(), time.days_between(wanted, other).abs())
  near < far or (near == far and day >= other)
}

// Moves a day that's closed to the nearest open one that it may have, if there is one.
fn nearest_open(closed: ClosedWeeks, move: Move) -> Date {
  claim is_nearest_open(result, closed, move)

  wanted = move.wanted
  if not is_closed(closed, wanted) { return wanted }
  lowest = max(time.days_between(wanted, move.first), -most_days_early(closed, move))
  highest = time.days_between(wanted, move.last)
  for distance in 1..=max(-lowest, highest) {
    invariant every other: Date {
      if time.days_between(wanted, other).abs() < distance { not may_move_to(move, closed, other) }
    }

    if lowest <= distance <= highest {
      later = add_days(wanted, distance)
      if not is_closed(closed, later) { return later }
    }

    if lowest <= -distance <= highest {
      earlier = add_days(wanted, -distance)
      if not is_closed(closed, earlier) { return earlier }
    }
  }

  wanted
}

// A change may go back to its filter's halfway day, or further if the new one would still last
// until the closure ends.
fn most_days_early(closed: ClosedWeeks, move: Move) -> Size {
  claim every day: Date {
    if day < move.wanted {
      is_worth_moving(move, closed, day) == (time.days_between(day, move.wanted) <= result)
    }
  }

  half_life = max(0, time.days_between(move.fitted, move.wanted)) / 2
  new_life = move.new_life else return half_life
  for days_closed in 0..new_life - half_life {
    invariant every day: Date {
      if 0 <= time.days_between(move.wanted, day) < days_closed { is_closed(closed, day) }
    }

    if not is_closed(closed, add_days(move.wanted, days_closed)) { return new_life - days_closed }
  }

  half_life
}
