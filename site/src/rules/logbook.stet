// Everything that the page saves about one building.
import json { Json }
import time { Date }
import ./closed_weeks { ClosedWeeks, is_closed }
import ./costs { Prices }
import ./history { Filter, History }
import ./plant { FilterType, Handler, Housing, Tariff }
import ./readings { Day }
import ./refusal { Refusal, Refusals }

pub data Bank { housing: Housing, history: History }

pub type Logbook {
  pub readonly types: Map<Int, FilterType>,
  pub readonly banks: Map<Int, Bank>,
  pub readonly handlers: Map<Int, Handler> = Map(),
  pub readonly closed_weeks: ClosedWeeks = Set(),
  pub tariff: Tariff,
  pub is_example: Bool = false,
  next_id: Int,
}
  // Every filter's type and every bank's handler is on record, and an id is never given out twice.
  claim every _, bank in @banks {
    every filter in bank.history.filters { @types.has(filter.type_id) }
  }
  claim every _, bank in @banks { has_handler_of(@handlers, bank.housing) }
  claim every id, _ in @types { id < @next_id }
  claim every id, _ in @banks { id < @next_id }
  claim every id, _ in @handlers { id < @next_id }

pub Logbook is Json

// A bank needn't have a handler.
fn has_handler_of(handlers: Map<Int, Handler>, housing: Housing) -> Bool {
  handlers.has(housing.handler_id else return true)
}

pub fn Logbook.new() -> Logbook {
  Logbook { types: Map(), banks: Map(), tariff: Tariff {}, next_id: 1 }
}

// For Undo. The round's sheet and calendar files name banks by their ids, so those stay used up.
pub fn Logbook.go_back_to(edit self, earlier: Logbook) {
  claim identical(self, Logbook { ..earlier, next_id: @next_id })
  claim @next_id >= old @next_id

  self = Logbook { ..earlier, next_id: max(@next_id, earlier.next_id) }
}

pub fn Logbook.type_of(self, filter: Filter) -> FilterType {
  @types.get(filter.type_id) else panic("every filter's type is on record")
}

pub fn Logbook.handler_of(self, housing: Housing) -> Handler? {
  @handlers.get(try housing.handler_id)
}

pub fn Logbook.prices_at(self, housing: Housing, filter_type: FilterType) -> Prices {
  housing.prices(filter_type, @tariff, @handler_of(housing))
}

pub fn Logbook.add_type(edit self, filter_type: FilterType) -> Int {
  claim identical(self, Logbook { ..old self, types: @types, next_id: @next_id })
  claim every id, other in old @types { @types.get(id) == other }
  claim succeeds == every _, other in old @types { other.name != filter_type.name }
  claim if succeeds {
    @types.get(result) == filter_type and not (old @types).has(result)
  }

  if @types.any((_, other) => other.name == filter_type.name) { fail Refusal.name_taken }
  @next_id += 1
  @types[@next_id - 1] = filter_type
  @next_id - 1
}

pub fn Logbook.edit_type(edit self, id: Int, filter_type: FilterType) {
  claim identical(self, Logbook { ..old self, types: @types })
  claim succeeds
    == ((old @types).has(id)
      and every other_id, other in old @types { other_id == id or other.name != filter_type.name })
  claim if succeeds { @types.get(id) == filter_type }
  claim every other_id, other in old @types { other_id == id or @types.get(other_id) == other }

  if not @types.has(id) { fail Refusal.gone }
  if @types.any((other_id, other) => other_id != id and other.name == filter_type.name) {
    fail Refusal.name_taken
  }

  @types[id] = filter_type
}

pub fn Logbook.remove_type(edit self, id: Int) {
  claim succeeds == every _, bank in old @banks {
    every it in bank.history.filters { it.type_id != id }
  }

  claim fails or not @types.has(id)
  claim identical(self, Logbook { ..old self, types: @types })
  claim every other_id, other in old @types { other_id == id or @types.get(other_id) == other }

  if @banks.any((_, bank) => bank.history.filters.any(filter => filter.type_id == id)) {
    fail Refusal.type_in_use
  }

  @types.retain((other, _) => other != id)
}

pub fn Logbook.add_handler(edit self, handler: Handler) -> Int {
  claim identical(self, Logbook { ..old self, handlers: @handlers, next_id: @next_id })
  claim every id, other in old @handlers { @handlers.get(id) == other }
  claim succeeds == every _, other in old @handlers { other.name != handler.name }
  claim if succeeds {
    @handlers.get(result) == handler and not (old @handlers).has(result)
  }

  if @handlers.any((_, other) => other.name == handler.name) { fail Refusal.name_taken }
  @next_id += 1
  @handlers[@next_id - 1] = handler
  @next_id - 1
}

pub fn Logbook.edit_handler(edit self, id: Int, handler: Handler) {
  claim identical(self, Logbook { ..old self, handlers: @handlers })
  claim succeeds
    == ((old @handlers).has(id)
      and every other_id, other in old @handlers { other_id == id or other.name != handler.name })
  claim if succeeds { @handlers.get(id) == handler }
  claim every other_id, other in old @handlers {
    other_id == id or @handlers.get(other_id) == other
  }

  if not @handlers.has(id) { fail Refusal.gone }
  if @handlers.any((other_id, other) => other_id != id and other.name == handler.name) {
    fail Refusal.name_taken
  }

  @handlers[id] = handler
}

pub fn Logbook.remove_handler(edit self, id: Int) {
  claim not @handlers.has(id)
  claim identical(self, Logbook { ..old self, handlers: @handlers, banks: @banks })
  claim every other_id, other in old @handlers {
    other_id == id or @handlers.get(other_id) == other
  }

  // Its banks are left with no handler, and nothing else about any bank changes.
  claim every bank_id, bank in old @banks {
    @banks.get(bank_id)
      == if bank.housing.handler_id == id {
        Bank { ..bank, housing: Housing { ..bank.housing, handler_id: none } }
      } else {
        bank
      }
  }

  for _, edit bank in @banks {
    if bank.housing.handler_id == id { bank.housing.handler_id = none }
  }

  @handlers.retain((other, _) => other != id)
}

pub fn Logbook.close_week(edit self, day: Day) {
  claim identical(self, Logbook { ..old self, closed_weeks: @closed_weeks })
  claim fails == is_closed(old @closed_weeks, day)
  claim every other: Date {
    is_closed(@closed_weeks, other)
      == (is_closed(old @closed_weeks, other) or other.monday() == day.monday())
  }

  if not @closed_weeks.add(day.monday()) { fail Refusal.already_closed }
}

pub fn Logbook.reopen_week(edit self, day: Day) {
  claim identical(self, Logbook { ..old self, closed_weeks: @closed_weeks })
  claim every other: Date {
    is_closed(@closed_weeks, other)
      == (is_closed(old @closed_weeks, other) and other.monday() != day.monday())
  }

  @closed_weeks.retain(monday => monday != day.monday())
}

pub fn Logbook.add_bank(edit self, housing: Housing, first: Filter) -> Int {
  claim identical(self, Logbook { ..old self, banks: @banks, next_id: @next_id })
  claim every id, other in old @banks { @banks.get(id) == other }
  claim succeeds
    == ((old @types).has(first.type_id)
      and has_handler_of(old @handlers, housing)
      and every _, other in old @banks { other.housing.name != housing.name })
  claim if succeeds {
    @banks.get(result) == Bank { housing, history: History(first) } and not (old @banks).has(result)
  }

  if not @types.has(first.type_id) or not has_handler_of(@handlers, housing) { fail Refusal.gone }
  if @banks.any((_, other) => other.housing.name == housing.name) { fail Refusal.name_taken }
  @next_id += 1
  @banks[@next_id - 1] = Bank { housing, history: History(first) }
  @next_id - 1
}

pub fn Logbook.edit_housing(edit self, id: Int, housing: Housing) {
  claim identical(self, Logbook { ..old self, banks: @banks })
  claim succeeds
    == ((old @banks).has(id)
      and has_handler_of(old @handlers, housing)
      and every other_id, other in old @banks {
        other_id == id or other.housing.name != housing.name
      })

  claim every other_id, other in old @banks {
    @banks.get(other_id)
      == if succeeds and other_id == id { Bank { ..other, housing } } else { other }
  }

  bank = @banks.get(id) else fail Refusal.gone
  if not has_handler_of(@handlers, housing) { fail Refusal.gone }
  if @banks.any((other_id, other) => other_id != id and other.housing.name == housing.name) {
    fail Refusal.name_taken
  }

  @banks[id] = Bank { ..copy bank, housing }
}

pub fn Logbook.remove_bank(edit self, id: Int) {
  claim not @banks.has(id) and identical(self, Logbook { ..old self, banks: @banks })
  claim every other_id, other in old @banks { other_id == id or @banks.get(other_id) == other }

  @banks.retain((other, _) => other != id)
}

pub fn Logbook.edit_history(edit self, id: Int, change: fn(edit History) fails Refusal) {
  claim if fails { identical(self, old self) }
  claim every other_id, other in old @banks { other_id == id or @banks.get(other_id) == other }
  claim identical(self, Logbook { ..old self, banks: @banks })
  claim @banks.get(id)?.housing == (old @banks).get(id)?.housing

  // The change is made to a copy, so that one that's refused leaves no trace.
  var bank = copy @banks.get(id) else fail Refusal.gone
  change(edit bank.history)
  if not bank.history.filters.all(filter => @types.has(filter.type_id)) { fail Refusal.gone }
  @banks[id] = bank
}

// One bank's part in a shutdown. `is_after_readings` is as for `History.fit`.
pub data NewFilter { bank_id: Int, type_id: Int, is_after_readings: Bool = true }

pub fn Logbook.log_shutdown(edit self, day: Day, filters: [NewFilter], today: Date) {
  // Either every one of the banks gets its new filter, or the log is as it was.
  claim if fails { identical(self, old self) }
  claim if succeeds {
    every new in filters { @has_fitted(new, day) }
  }

  claim identical(self, Logbook { ..old self, banks: @banks })
  claim every id, bank in old @banks {
    filters.any(it => it.bank_id == id) or @banks.get(id) == bank
  }

  claim if succeeds { not filters.is_empty() and day <= today }

  // It's only refused if some bank's change would be.
  claim if not filters.is_empty() and day <= today and (old self).can_fit_all(filters, day) {
    succeeds
  }

  if filters.is_empty() { fail Refusal.none_ticked }
  if day > today {
    fail Refusals { by_bank: filters.map(it => (it.bank_id, Refusal.in_future)) }
  }

  // The changes are made to a copy, so that if one is refused the others leave no trace.
  var changed = copy self, by_bank = List<(Int, Refusal)>()
  for at, new in filters {
    invariant not by_bank.is_empty()
      or every done in filters[..at] { changed.has_fitted(done, day) }
    invariant by_bank.is_empty() or not @can_fit_all(filters, day)
    invariant every id, bank in @banks {
      filters[..at].any(it => it.bank_id == id) or changed.banks.get(id) == bank
    }

    filter = Filter { fitted: day, type_id: new.type_id }
    changed.edit_history(
      new.bank_id,
      history => history.fit(filter, is_after_readings: new.is_after_readings),
    ) catch why {
      by_bank.push((new.bank_id, why))
    }
  }

  if not by_bank.is_empty() { fail Refusals { by_bank } }
  self = changed
}

spec fn Logbook.can_fit_all(self, filters: [NewFilter], day: Day) -> Bool {
  every at, new in filters {
    @types.has(new.type_id)
      and (every earlier in 0..at { filters[earlier].bank_id != new.bank_id })
      and @banks.get(new.bank_id) is some(bank)
      and every it in bank.history.filters { it.fitted != day }
  }
}

spec fn Logbook.has_fitted(self, new: NewFilter, day: Day) -> Bool {
  @banks.get(new.bank_id) is some(bank)
    and bank.history.filters.has(Filter { fitted: day, type_id: new.type_id })
}
