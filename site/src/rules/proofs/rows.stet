// An edit lands on the row that was chosen. The table lists readings by filter and by day, while
// the history keeps them as they were logged. None of this is ever run.
import ./day_order { is_by_day, on_day, same_days_same_order }
import ../history { Choice, History, is_chosen }
import ../readings { Day, Reading }

// Whether `new` stands where one row of one filter's life did, and every other row is as it was.
pub spec fn replaces_row(
  after: History,
  before: History,
  index: Size,
  row: Size,
  new: [Reading],
) -> Bool {
  after.filters == before.filters
    and index < before.filters.size
    and row < before.life(index).readings.size
    and every other in 0..before.filters.size {
      rows = before.life(other).readings
      after.life(other).readings == if other == index { replaced(rows, row, new) } else { rows }
    }
}

pub fn deletes_just_that_row(history: History, index: Size, row: Size) -> ProofOnly<Bool> {
  require index < history.filters.size and row < history.life(index).readings.size

  claim succeeds and result

  chosen = history.choose(index, row)
  proof row_is_logged(history, index, row, chosen)
  var after = copy history
  after.remove_reading(chosen)
  proof edit_lands_on_row(after, history, index, row, chosen, [])
  proof_only(replaces_row(after, history, index, row, []))
}

// A correction of the day, or of its side of a change, moves the row, so that's left out here.
pub fn corrects_just_that_row(
  history: History,
  index: Size,
  row: Size,
  right: Reading,
) -> ProofOnly<Bool> {
  require index < history.filters.size and row < history.life(index).readings.size
  require is_same_time(right, history.life(index).readings[row])

  claim succeeds and result

  chosen = history.choose(index, row)
  proof row_is_logged(history, index, row, chosen)
  var after = copy history
  after.correct_reading(chosen, right)
  proof edit_lands_on_row(after, history, index, row, chosen, [right])
  proof_only(replaces_row(after, history, index, row, [right]))
}

fn is_same_time(a: Reading, b: Reading) -> Bool {
  a.day == b.day and a.is_before_change == b.is_before_change
}

pub spec fn replaced(readings: [Reading], at: Int, new: [Reading]) -> [Reading] {
  require 0 <= at < readings.size

  readings[..at] + new + readings[at + 1..]
}

proof fn row_is_logged(history: History, index: Size, row: Size, chosen: Choice) {
  require index < history.filters.size and is_chosen(history.life(index).readings, chosen, row)

  claim history.is_of(index, chosen.reading)
  claim any at in 0..history.readings.size { is_chosen(history.readings, chosen, at) }

  (rows, reading) = (history.life(index).readings, chosen.reading)
  own = history.readings.filter(it => history.is_of(index, it))
  prove on_day(rows, reading.day) == on_day(own, reading.day)
  prove own.has(reading)
  filter_keeps_twins(rows, reading, it => it.day == reading.day)
  filter_keeps_twins(own, reading, it => it.day == reading.day)
  filter_keeps_twins(history.readings, reading, it => history.is_of(index, it))
  prove is_chosen(history.readings, chosen, twin_at(history.readings, reading, chosen.twin))
}

spec fn twin_at(readings: [Reading], reading: Reading, twin: Int) -> Int {
  require 0 <= twin < readings.count(it => it == reading)

  claim 0 <= result < readings.size and readings[result] == reading
  claim readings[..result].count(it => it == reading) == twin

  earlier = readings[..readings.size - 1]
  if twin < earlier.count(it => it == reading) {
    twin_at(earlier, reading, twin)
  } else {
    earlier.size
  }
}

proof fn edit_lands_on_row(
  after: History,
  before: History,
  index: Size,
  row: Size,
  chosen: Choice,
  new: [Reading],
) {
  require index < before.filters.size and is_chosen(before.life(index).readings, chosen, row)
  require after.filters == before.filters
  require new.size <= 1 and every it in new { is_same_time(it, chosen.reading) }
  require every at in 0..before.readings.size {
    if is_chosen(before.readings, chosen, at) {
      after.readings == replaced(before.readings, at, new)
    }
  }

  claim replaces_row(after, before, index, row, new)

  row_is_logged(before, index, row, chosen)
  prove before.life(index).readings
    == before.life(index).readings[..row]
      + [chosen.reading]
      + before.life(index).readings[row + 1..]
  at = twin_at(before.readings, chosen.reading, chosen.twin)
  prove is_chosen(before.readings, chosen, at)
  prove every other in 0..before.filters.size {
    rows = before.life(other).readings
    after.life(other).readings == if other == index { replaced(rows, row, new) } else { rows }
  } by {
    filter_same(after.readings, it => after.is_of(other, it), it => before.is_of(other, it))
    filter_keeps_edit(before.readings, chosen, at, new, it => before.is_of(other, it))
    own = before.readings.filter(it => before.is_of(other, it))
    if other == index {
      sorted_rows_follow(
        after.life(other).readings,
        before.life(other).readings,
        own,
        chosen,
        row,
        before.readings[..at].count(it => before.is_of(other, it)),
        new,
      )
    } else {
      prove not before.is_of(other, chosen.reading)
      same_days_same_order(after.life(other).readings, before.life(other).readings)
    }
  }
}

// `rows` is `logged` by day, and `after` is the same once `logged` has been edited.
proof fn sorted_rows_follow(
  after: [Reading],
  rows: [Reading],
  logged: [Reading],
  chosen: Choice,
  row: Int,
  at: Int,
  new: [Reading],
) {
  require is_by_day(rows) and is_by_day(after)
  require is_chosen(rows, chosen, row) and is_chosen(logged, chosen, at)
  require new.size <= 1 and every it in new { it.day == chosen.reading.day }
  require every day: Day { on_day(rows, day) == on_day(logged, day) }
  require every day: Day { on_day(after, day) == on_day(replaced(logged, at, new), day) }

  claim after == replaced(rows, row, new)

  prove every day: Day { on_day(after, day) == on_day(replaced(rows, row, new), day) } by {
    filter_keeps_edit(rows, chosen, row, new, it => it.day == day)
    filter_keeps_edit(logged, chosen, at, new, it => it.day == day)
    if day == chosen.reading.day {
      is_chosen_once(
        on_day(rows, day),
        chosen,
        rows[..row].count(it => it.day == day),
        logged[..at].count(it => it.day == day),
      )
    }
  }

  same_days_same_order(after, replaced(rows, row, new))
}

proof fn is_chosen_once(readings: [Reading], chosen: Choice, at: Int, other: Int) {
  require is_chosen(readings, chosen, at) and is_chosen(readings, chosen, other)

  claim at == other
}

// It's all the same whether a list is edited before it's filtered, or after.
proof fn filter_keeps_edit(
  readings: [Reading],
  chosen: Choice,
  at: Int,
  new: [Reading],
  keep: fn(Reading) -> Bool,
) {
  require is_chosen(readings, chosen, at) and every it in new { keep(it) == keep(chosen.reading) }

  spec kept = readings.filter(keep)
  spec kept_at = readings[..at].count(keep)
  claim if keep(chosen.reading) {
    is_chosen(kept, chosen, kept_at)
      and replaced(readings, at, new).filter(keep) == replaced(kept, kept_at, new)
  } else {
    replaced(readings, at, new).filter(keep) == kept
  }

  (head, tail) = (readings[..at], readings[at + 1..])
  prove readings == head + [chosen.reading] + tail
  filter_join(head, new, keep)
  prove replaced(readings, at, new).filter(keep)
    == head.filter(keep) + new.filter(keep) + tail.filter(keep)
  if keep(chosen.reading) {
    filter_all(new, keep)
    filter_keeps_twins(head, chosen.reading, keep)
    prove kept == head.filter(keep) + [chosen.reading] + tail.filter(keep)
    prove kept[..kept_at] == head.filter(keep)
    prove kept[kept_at + 1..] == tail.filter(keep)
  } else {
    filter_none(new, keep)
  }
}

proof fn filter_keeps_twins(readings: [Reading], reading: Reading, keep: fn(Reading) -> Bool) {
  require keep(reading)

  claim readings.filter(keep).count(it => it == reading) == readings.count(it => it == reading)
}
