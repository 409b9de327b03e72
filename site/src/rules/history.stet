// The filters that one bank has held, and the readings that were taken across them. A reading
// doesn't name its filter. Its day decides that, so correcting a date moves readings with it.
import json { Json }
import ./proofs/day_order { is_by_day, on_day, sorting_keeps_each_day }
import ./readings { Day, Reading }
import ./refusal { Refusal }

// A set of filter cells, which is in service from the day it's fitted until the next set is.
pub data Filter { fitted: Day, type_id: Int }

pub type History { pub readonly filters: List<Filter>, pub readonly readings: List<Reading> }
  claim @filters.size > 0
  // allow(slow-guard): A bank gets only a few filters a year.
  claim every later in 0..@filters.size {
    every earlier in 0..later { @filters[earlier].fitted < @filters[later].fitted }
  }
  claim every reading in @readings { follows(reading, @filters[0]) }

pub History is Json

pub fn History.new(first: Filter) -> History { History { filters: [first], readings: [] } }

// Whether the reading was taken after this filter went in.
fn follows(reading: Reading, filter: Filter) -> Bool {
  reading.day > filter.fitted or (reading.day == filter.fitted and not reading.is_before_change)
}

pub fn History.current(self) -> Filter { @filters[@filters.size - 1] }

// Whether one filter took another's place on this day.
pub fn History.is_change_day(self, day: Day) -> Bool { @filters[1..].any(it => it.fitted == day) }

// One filter's time in service, with its readings from oldest to newest.
pub data Life { filter: Filter, removed: Day?, readings: List<Reading> }

pub fn History.life(self, index: Size) -> Life {
  require index < @filters.size

  // A filter is never given a reading from before it was fitted, or from after it was removed.
  claim result.filter == @filters[index] and result.removed == @filters.get(index + 1)?.fitted
  claim every reading in result.readings {
    reading.day >= @filters[index].fitted
      and (index + 1 == @filters.size or reading.day <= @filters[index + 1].fitted)
  }

  // It has all of this filter's readings and no others, by day, and within a day as logged.
  claim is_by_day(result.readings)
  claim every day: Day {
    on_day(result.readings, day) == on_day(@readings.filter(it => @is_of(index, it)), day)
  }

  readings = @readings.filter(reading => @owns(index, reading)).sorted_by(reading => reading.day)
  proof filter_same(@readings, it => @owns(index, it), it => @is_of(index, it))
  proof sorting_keeps_each_day(@readings.filter(it => @owns(index, it)), readings)
  Life { filter: @filters[index], removed: @filters.get(index + 1)?.fitted, readings }
}

// Whether the reading was taken while this filter was in. This says so apart from the code.
pub spec fn History.is_of(self, index: Int, reading: Reading) -> Bool {
  filter = @filters.get(index) else return false
  if reading.day == filter.fitted { return not reading.is_before_change }
  if reading.day < filter.fitted { return false }
  next = @filters.get(index + 1) else return true
  if reading.day == next.fitted { reading.is_before_change } else { reading.day < next.fitted }
}

fn History.owns(self, index: Size, reading: Reading) -> Bool {
  require index < @filters.size

  is_current = index + 1 == @filters.size
  follows(reading, @filters[index]) and (is_current or not follows(reading, @filters[index + 1]))
}

// Returns the index of the filter that a reading has, or would have if it were logged.
pub fn History.owner_of(self, reading: Reading) -> Size? {
  claim every index in 0..@filters.size { (result == index) == @is_of(index, reading) }

  @filters.find_last_where(filter => follows(reading, filter))
}

pub proof fn belongs_to_exactly_one_filter(history: History, reading: Reading) {
  require history.readings.has(reading)

  claim any index in 0..history.filters.size { history.life(index).readings.has(reading) }
  claim every later in 0..history.filters.size {
    every earlier in 0..later {
      not (history.life(earlier).readings.has(reading)
        and history.life(later).readings.has(reading))
    }
  }

  // Its filter is the last one that went in before it was taken.
  if history.filters.find_last_where(filter => follows(reading, filter)) is some(owner) {
    prove history.life(owner).readings.has(reading)
  }
}

pub fn History.add_reading(edit self, reading: Reading) {
  claim if reading.day > old @filters[0].fitted { never fails }
  claim @readings == if succeeds { old @readings + [reading] } else { old @readings }
  claim @filters == old @filters

  if not follows(reading, @filters[0]) { fail Refusal.reading_too_early }
  @readings.push(reading)
}

// A reading that's to be edited. Order within a day can decide what's a sudden drop, so readings
// that are alike have to be told apart. `twin` of them came before this one, and `same_day` has all
// of that day's readings as they were then.
pub data Choice { reading: Reading, twin: Size, same_day: List<Reading> }

// Chooses a row of one filter's life.
pub fn History.choose(self, index: Size, row: Size) -> Choice {
  require index < @filters.size and row < @life(index).readings.size

  claim is_chosen(@life(index).readings, result, row) and @is_as_seen(result)

  rows = @life(index).readings
  reading = rows[row]
  Choice {
    reading,
    twin: rows[..row].count(it => it == reading),
    same_day: @readings.filter(it => it.day == reading.day),
  }
}

// Whether the chosen reading is the one at this position.
pub spec fn is_chosen(readings: [Reading], chosen: Choice, position: Int) -> Bool {
  0 <= position < readings.size
    and readings[position] == chosen.reading
    and readings[..position].count(it => it == chosen.reading) == chosen.twin
}

pub spec fn History.is_as_seen(self, chosen: Choice) -> Bool {
  on_day(@readings, chosen.reading.day) == chosen.same_day
}

// If another tab has since changed that day's readings, there's no telling which was meant.
fn History.position_of(self, chosen: Choice) -> Size? {
  claim if result is some(position) {
    @is_as_seen(chosen) and is_chosen(@readings, chosen, position)
  }

  claim every at in 0..@readings.size {
    if @is_as_seen(chosen) and is_chosen(@readings, chosen, at) { result == at }
  }

  if @readings.filter(it => it.day == chosen.reading.day) != chosen.same_day { return none }
  var passed = 0
  for position, other in @readings {
    if other != chosen.reading { continue }
    if passed == chosen.twin { return position }
    passed += 1
  }

  none
}

pub fn History.correct_reading(edit self, wrong: Choice, right: Reading) {
  spec before = old @readings
  spec has_filter = any index in 0..(old @filters).size { (old self).is_of(index, right) }
  claim succeeds
    == (has_filter
      and (old self).is_as_seen(wrong)
      and any at in 0..before.size { is_chosen(before, wrong, at) })
  claim if fails { identical(self, old self) } else { @filters == old @filters }

  // The chosen reading is replaced where it stands, and no other is touched.
  claim every at in 0..before.size {
    if succeeds and is_chosen(before, wrong, at) {
      @readings == before[..at] + [right] + before[at + 1..]
    }
  }

  position = @position_of(wrong) else fail Refusal.gone
  if not follows(right, @filters[0]) { fail Refusal.reading_too_early }
  @readings[position] = right
}

pub fn History.remove_reading(edit self, chosen: Choice) {
  spec before = old @readings
  claim succeeds
    == ((old self).is_as_seen(chosen)
      and any at in 0..before.size { is_chosen(before, chosen, at) })
  claim if fails { identical(self, old self) } else { @filters == old @filters }

  // The chosen reading goes, and the others keep their order.
  claim every at in 0..before.size {
    if succeeds and is_chosen(before, chosen, at) { @readings == before[..at] + before[at + 1..] }
  }

  position = @position_of(chosen) else fail Refusal.gone
  _ = @readings.remove(position)
}

// Records a change. `is_after_readings` says that the old filter keeps what was logged that day.
pub fn History.fit(edit self, filter: Filter, is_after_readings: Bool = true) {
  claim succeeds == every other in old @filters { other.fitted != filter.fitted }
  claim if fails {
    identical(self, old self)
  } else {
    is_permutation(@filters, old @filters + [filter])
  }

  claim if succeeds and filter != @filters[0] {
    are_marked(@readings, old @readings, filter.fitted, is_after_readings)
  } else {
    @readings == old @readings
  }

  @set_filters(@filters + [filter])
  @mark_readings(filter.fitted, is_after_readings)
}

// `is_after_readings` is as for `fit`, if the change moves to another day.
pub fn History.correct_filter(
  edit self,
  wrong: Filter,
  right: Filter,
  is_after_readings: Bool = true,
) {
  spec wanted = (old @filters).map(it => if it == wrong { right } else { it })
  spec is_moved = right.fitted != wrong.fitted

  // A filter can take the readings of the day that it's moved to, however they were marked.
  spec at_risk = (old @readings).filter(it => not (is_moved and it.day == right.fitted))
  claim succeeds == ((old @filters).has(wrong) and can_hold(wanted, at_risk))
  claim if fails { identical(self, old self) } else { is_permutation(@filters, wanted) }
  claim if succeeds and is_moved {
    are_marked(@readings, old @readings, right.fitted, is_after_readings and right != @filters[0])
  } else {
    @readings == old @readings
  }

  if not @filters.has(wrong) { fail Refusal.gone }
  filters = @filters.map(filter => if filter == wrong { right } else { filter })
  if right.fitted == wrong.fitted { return @set_filters(filters) }

  // That day's readings may still be marked for a change that has since been moved or deleted.
  var moved = copy self
  moved.mark_readings(right.fitted, false)
  moved.set_filters(filters)
  moved.mark_readings(right.fitted, is_after_readings)
  self = moved
}

// Whether the readings are as they were, and in their order, but for the mark on those of one day.
spec fn are_marked(after: [Reading], before: [Reading], day: Day, is_before_change: Bool) -> Bool {
  after.size == before.size and every at, was in before {
    after[at] == if was.day == day { Reading { ..was, is_before_change } } else { was }
  }
}

// Whether these could be a bank's filters, with no two on one day and no reading before them all.
spec fn can_hold(filters: [Filter], readings: [Reading]) -> Bool {
  filters.size > 0
    and every later in 0..filters.size {
      every earlier in 0..later { filters[earlier].fitted != filters[later].fitted }
    }
    and every reading in readings {
      any filter in filters { follows(reading, filter) }
    }
}

fn History.mark_readings(edit self, day: Day, is_before_change: Bool) {
  // The first filter took no other's place.
  if day <= @filters[0].fitted { return }
  @readings =
    @readings.map(it => if it.day == day { Reading { ..it, is_before_change } } else { it })
}

// Takes back a change. Its readings go to the filter before it.
pub fn History.remove_filter(edit self, wrong: Filter) {
  spec others = (old @filters).filter(it => it != wrong)
  claim succeeds == ((old @filters).has(wrong) and can_hold(others, old @readings))
  claim if fails { identical(self, old self) } else { is_permutation(@filters, others) }
  claim @readings == old @readings

  if not @filters.has(wrong) { fail Refusal.gone }
  @set_filters(@filters.filter(filter => filter != wrong))
}

fn History.set_filters(edit self, wanted: [Filter]) {
  claim succeeds == can_hold(wanted, old @readings)
  claim if fails { identical(self, old self) } else { is_permutation(@filters, wanted) }
  claim @readings == old @readings

  filters = wanted.sorted_by(filter => filter.fitted)
  first = filters.first() else fail Refusal.last_filter
  for index in 1..filters.size {
    if filters[index - 1].fitted >= filters[index].fitted { fail Refusal.same_day }
  }

  if not @readings.all(reading => follows(reading, first)) { fail Refusal.strands_readings }
  @filters = filters
}
