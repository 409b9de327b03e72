// What it means for readings to be by day, and within a day as logged. None of this is ever run.
import ../readings { Day, Reading }

pub spec fn is_by_day(readings: [Reading]) -> Bool {
  every later in 0..readings.size {
    every earlier in 0..later { readings[earlier].day <= readings[later].day }
  }
}

pub spec fn on_day(readings: [Reading], day: Day) -> [Reading] {
  readings.filter(it => it.day == day)
}

// So there's just one such order.
pub proof fn same_days_same_order(a: [Reading], b: [Reading]) {
  require is_by_day(a) and is_by_day(b) and every day: Day { on_day(a, day) == on_day(b, day) }

  claim a == b

  if a.last() is some(last) {
    prove on_day(a, last.day).has(last)
    prove b.has(last)
  }

  if b.last() is some(last) {
    prove on_day(b, last.day).has(last)
    prove a.has(last)
  }

  if a.last() is some(last) and b.last() is some(other) {
    // Both end with the last reading of the last day, and the rest follows by induction.
    prove last == other
    same_days_same_order(a[..a.size - 1], b[..b.size - 1])
  }
}

// std only says that its sort is stable. Just one order is, so it's that of the plain sort below.
pub proof fn sorting_keeps_each_day(logged: [Reading], sorted: [Reading]) {
  require sorted.sorted((a, b) => a.day < b.day)
  require keeps_ties(sorted, logged, (a, b) => a.day < b.day)

  claim every day: Day { on_day(sorted, day) == on_day(logged, day) }

  keeps_ties_by_indexes(by_day(logged), logged, order_of(logged), (a, b) => a.day < b.day)
  stable_sorts_agree(sorted, by_day(logged), logged, (a, b) => a.day < b.day)
  prove every day: Day { on_day(sorted, day) == on_day(logged, day) } by {
    inserting_keeps_each_day(logged, day)
  }
}

spec fn by_day(logged: [Reading]) -> [Reading] { order_of(logged).map(at => logged[at]) }

// The positions of the readings, as an insertion sort would order them.
spec fn order_of(logged: [Reading]) -> [Int] {
  claim result.size == logged.size
  claim every at in result { 0 <= at < logged.size }
  claim every at in 0..logged.size { result.count_of(at) == 1 }
  claim every later in 0..result.size {
    every earlier in 0..later { comes_first(logged, result[earlier], result[later]) }
  }

  last = logged.last() else return []
  rest = order_of(logged[..logged.size - 1])
  gap = rest.find_where(at => logged[at].day > last.day) else rest.size
  rest[..gap] + [logged.size - 1] + rest[gap..]
}

spec fn comes_first(logged: [Reading], a: Int, b: Int) -> Bool {
  0 <= a < logged.size
    and 0 <= b < logged.size
    and (logged[a].day < logged[b].day or (logged[a].day == logged[b].day and a < b))
}

proof fn inserting_keeps_each_day(logged: [Reading], day: Day) {
  claim on_day(by_day(logged), day) == on_day(logged, day)

  if logged.last() is some(last) {
    earlier = logged[..logged.size - 1]
    inserting_keeps_each_day(earlier, day)
    rest = by_day(earlier)
    gap = order_of(earlier).find_where(at => logged[at].day > last.day) else rest.size
    prove by_day(logged) == rest[..gap] + [last] + rest[gap..]
    prove every it in rest[gap..] { it.day > last.day }
    appending_keeps_each_day(earlier, last, rest[..gap], rest[gap..], day)
  }
}

proof fn appending_keeps_each_day(
  logged: [Reading],
  last: Reading,
  before: [Reading],
  after: [Reading],
  day: Day,
) {
  require on_day(before + after, day) == on_day(logged, day)
  require every it in after { it.day > last.day }

  claim on_day(before + [last] + after, day) == on_day(logged + [last], day)

  if day == last.day { filter_none(after, it => it.day == day) }
}
