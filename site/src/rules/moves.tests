import ./fixtures { day, logbook_with, with_closed }
import ./plan { suggest }

// Day 6 is a Sunday, and the two weeks after it are closed. A new filter would get through them.
test "a change may move to today, but not to the day of its own filter's fitting" {
  closed = with_closed(logbook_with([]), [7, 14]).closed_weeks
  expect moved_week(suggest(day(5), 14, [], day(6)), closed, day(5), day(6), 28).0.day == day(6)
  expect moved_week(suggest(day(6), 14, [], day(6)), closed, day(6), day(6), 28).0.day == day(20)
}

// The weeks from day 7 to day 34 are closed, and the filter has to be out by day 28.
test "a change that stays in a closed week says why" {
  closed = with_closed(logbook_with([]), [7, 14, 21, 28]).closed_weeks
  (now, new_life, wanted, obstacle) = each<(Int, Size?, Int, Obstacle?)>(
    (6, 29, 6, none),
    (6, 28, 28, :too_young),
    (6, none, 28, :too_young),
    (7, 29, 28, :no_open_day),
  )
  (week, found) = moved_week(suggest(day(0), 28, [], day(now)), closed, day(0), day(now), new_life)
  expect week.day == day(wanted) and found == obstacle
}
