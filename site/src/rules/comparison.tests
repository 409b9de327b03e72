// Drawn histories of two banks, against a plain model of what "Supply" is told.
import ./fixtures { Closures, add_readings, bag, closed_days, day, reading, supply, with_closed }
import ./plant { Money, Tariff }
import ./readings { Pascals, Reading }

// At these prices, no two types ever cost the same, so rounding doesn't decide their order.
table Kind | price: Money {
  cheap    | 40
  middling | 61.3
  dear     | 97.71
}

// The pressure at which a filter stays, unless its story says otherwise. The limit is 250 Pa.
table Level | pressure: Pascals {
  low       | 50
  high      | 100
  blocked   | 300
}

type Story =
  | steady
  | first_read_late
  | read_twice
  | at_limit_on_day_7
  | at_limit_on_day_8
  | at_limit_as_converted
  | at_limit_as_read
  | at_limit_then_steady
  | set_aside_at_limit
  | slow_fan_at_limit
  | fallen
  | fallen_as_converted
  | fallen_then_dropped
  | failed_then_fallen
  | dropped

data Draw { kind: Kind, level: Level, story: Story }
type Draws = List<Draw> where 1 <= it.size <= 12

fn Draw.readings(self, fitted: Int) -> List<Reading> {
  steady = [0, 9, 18, 28].map(age => reading(fitted + age, @level.pressure))
  falling = [
    reading(fitted, 40),
    reading(fitted + 9, 40),
    reading(fitted + 18, 35),
    reading(fitted + 28, 29.9),
  ]
  match @story {
    :steady => steady
    :first_read_late => [8, 9, 18, 36].map(age => reading(fitted + age, @level.pressure))
    :read_twice => steady[..2]
    :at_limit_on_day_7 => [reading(fitted + 7, 250)]
    :at_limit_on_day_8 => [reading(fitted + 8, 250)]
    :at_limit_as_converted => [reading(fitted, 62.5, flow: 1800)]
    :at_limit_as_read => [reading(fitted + 3, 250, flow: 7200)]
    :at_limit_then_steady => [reading(fitted, 250)] + steady
    :set_aside_at_limit => steady + [Reading { ..reading(fitted + 1, 250), is_set_aside: true }]
    :slow_fan_at_limit => steady + [reading(fitted + 1, 250, flow: 700)]
    :fallen => falling
    :fallen_as_converted => falling[..3] + [reading(fitted + 28, 119.6, flow: 7200)]
    :fallen_then_dropped => falling + [reading(fitted + 29, 10)]
    :failed_then_fallen => [reading(fitted, 250)] + falling
    :dropped => steady + [reading(fitted + 29, 10)]
  }
}

// What the model makes of a filter, in any bank.
type Shows = nothing | failure | its_level

table shows(story: Story, level: Level) -> Shows {
  :at_limit_on_day_8              | _             => :nothing
  :at_limit_on_day_7 or :at_limit_then_steady | _ => :failure
  :at_limit_as_converted or :at_limit_as_read | _ => :failure
  :failed_then_fallen             | _             => :failure
  :fallen or :fallen_as_converted | _             => :nothing
  :fallen_then_dropped            | _             => :nothing
  :first_read_late                | _             => :its_level
  _                               | :blocked      => :failure
  :read_twice                     | _             => :nothing
  _                               | _             => :its_level
}

fn add_drawn_bank(edit logbook: Logbook, housing: Housing, draws: Draws) -> Int {
  filters = List.filled_by(draws.size, at => Filter {
    fitted: day(40 * at),
    type_id: 1 + Int(draws[at].kind),
  })

  id = logbook.add_bank(housing, filters[0])
  for at, draw in draws {
    if at > 0 {
      logbook.edit_history(id, history => history.fit(filters[at]))
    }

    add_readings(edit logbook, draw.readings(40 * at), bank_id: id)
  }

  id
}

// "Attic" has twice the cells, so its filters would have four times the pressure in "Supply".
fn comparison_of(here: Draws, attic: Draws, closed: [Int] = []) -> Comparison {
  var logbook = Logbook()
  logbook.tariff = Tariff { kwh_price: 0.25 }
  for kind in Kind.all {
    _ = logbook.add_type(FilterType { ..bag, name: kind.name, cell_price: kind.price })
  }

  id = add_drawn_bank(edit logbook, supply, here)
  _ = add_drawn_bank(edit logbook, Housing { ..supply, name: "Attic", cells: 4 }, attic)
  compare_types(with_closed(logbook, closed)).first_where(it => it.bank_id == id)
    else panic("each bank has one")
}

data Judged { kind: Kind, failures: Int, cost: F64? }

// A level filter that's under its limit lasts 364 days, and a pascal costs 3.65 a year.
fn judged(kind: Kind, here: Draws, attic: Draws) -> Judged? {
  own = here.filter(it => it.kind == kind and shows(it.story, it.level) != :nothing)
  others = attic.filter(it => it.kind == kind and shows(it.story, it.level) != :nothing)
  (all, height) = if own.is_empty() { (others, 4.0) } else { (own, 1.0) }
  if all.is_empty() { return none }
  recent = all[max(0, all.size - 5)..]
  costs = recent
    .filter(it => shows(it.story, it.level) == :its_level)
    .map(it => height * F64(it.level.pressure))
    .filter(it => it < 250.0)
    .map(it => 3.65 * it + (2.0 * F64(kind.price) + 20.0) * 365.0 / 364.0)
  cost: F64? = if costs.is_empty() { none } else { costs.sum() / F64(costs.size) }
  Judged { kind, failures: recent.size - costs.size, cost }
}

fn by_cost(types: [Judged]) -> List<Judged> { types.sorted_by(it => it.cost else 0.0) }

fn told(draws: Draws, is_steady: Bool) -> Draws {
  draws.map(it => if is_steady { Draw { ..it, story: :steady } } else { it })
}

test "a saving is only ever from the cheapest type with no failed filter, and every type is listed" (
  drawn_here: Draws,
  drawn_in_attic: Draws,
) {
  // Types that save money are rare unless most of the filters are steady.
  is_steady = each(true, false)
  (here, attic) = (told(drawn_here, is_steady), told(drawn_in_attic, is_steady))
  types = Kind.all.filter_map(kind => judged(kind, here, attic))
  sound = by_cost(types.filter(it => it.failures == 0))
  marked = by_cost(types.filter(it => it.failures > 0 and it.cost is not none))
  listed = sound + marked + types.filter(it => it.cost is none)
  fitted = judged(here[here.size - 1].kind, here, attic)
  saving = match (fitted?.cost, sound.first()?.cost) {
    (some(now), some(least)) if least < now => now - least
    else => 0.0
  }

  found = comparison_of(here, attic)
  expect (found.saving() else 0.0).is_near(saving, 1e-6)
  expect (found.gap is none) == (fitted is not none)
  expect found.advised()?.name == sound.first().map(it => Text(it.kind.name))
  expect found.offers.map(it => it.name) == listed.map(it => Text(it.kind.name))
  for at, offer in found.offers {
    expect offer.failures == listed[at].failures
    expect (offer.total() else -1.0).is_near(listed[at].cost else -1.0, 1e-6)
  }
}

test "closing weeks alters no comparison" (here: Draws, attic: Draws, closures: Closures) {
  expect comparison_of(here, attic, closed: closed_days(closures, 0)) == comparison_of(here, attic)
}
