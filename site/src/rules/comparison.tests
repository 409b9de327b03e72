// Drawn histories of two banks, against a plain model of what "Supply" is told.
import ./fixtures { Closures, add_readings, bag, closed_days, day, reading, supply, with_closed }
import ./plant { Money, Tariff }
import ./readings { Pascals }

// At these prices, no two types ever cost the same, so rounding doesn't decide their order.
table Kind | price: Money {
  cheap    | 40
  middling | 61.3
  dear     | 97.71
}

// Each filter stays at one pressure. The limit is 250 Pa.
table Level | pressure: Pascals {
  low       | 50
  high      | 100
  blocked   | 300
}

data Draw { kind: Kind, level: Level }
type Draws = List<Draw> where 1 <= it.size <= 12

fn add_bank(edit logbook: Logbook, housing: Housing, draws: Draws) -> Int {
  filters = List.filled_by(draws.size, at => Filter {
    fitted: day(30 * at),
    type_id: 1 + Int(draws[at].kind),
  })

  id = logbook.add_bank(housing, filters[0])
  for at, draw in draws {
    if at > 0 {
      logbook.edit_history(id, history => history.fit(filters[at]))
    }

    readings = [0, 9, 18, 28].map(age => reading(30 * at + age, draw.level.pressure))
    add_readings(edit logbook, readings, bank_id: id)
  }

  id
}

// "Attic" has twice the cells, so its filters would have four times the pressure in "Supply".
fn comparison_of(here: Draws, attic: Draws, closed: [Int] = []) -> Comparison {
  var logbook = Logbook()
  logbook.tariff = Tariff { kwh_price: 0.25 }
  for kind in Kind.all {
    _ = logbook.add_type(FilterType { ..bag, name: kind.name, cell_price: kind.price })
  }

  id = add_bank(edit logbook, supply, here)
  _ = add_bank(edit logbook, Housing { ..supply, name: "Attic", cells: 4 }, attic)
  compare_types(with_closed(logbook, closed)).first_where(it => it.bank_id == id)
    else panic("each bank has one")
}

data Judged { kind: Kind, failures: Int, cost: F64? }

// A level filter that's under its limit lasts 364 days, and a pascal costs 3.65 a year.
fn judged(kind: Kind, here: Draws, attic: Draws) -> Judged? {
  own = here.filter(it => it.kind == kind).map(it => F64(it.level.pressure))
  others = attic.filter(it => it.kind == kind).map(it => 4.0 * F64(it.level.pressure))
  all = if own.is_empty() { others } else { own }
  if all.is_empty() { return none }
  recent = all[max(0, all.size - 5)..]
  costs = recent
    .filter(it => it < 250.0)
    .map(it => 3.65 * it + (2.0 * F64(kind.price) + 20.0) * 365.0 / 364.0)
  cost: F64? = if costs.is_empty() { none } else { costs.sum() / F64(costs.size) }
  Judged { kind, failures: recent.size - costs.size, cost }
}

fn by_cost(types: [Judged]) -> List<Judged> { types.sorted_by(it => it.cost else 0.0) }

test "a saving is only ever from the cheapest type with no failed filter, and every type is listed" (
  here: Draws,
  attic: Draws,
) {
  types = Kind.all.filter_map(kind => judged(kind, here, attic))
  sound = by_cost(types.filter(it => it.failures == 0))
  marked = by_cost(types.filter(it => it.failures > 0 and it.cost is not none))
  listed = sound + marked + types.filter(it => it.cost is none)
  fitted = judged(here[here.size - 1].kind, here, attic)
  saving = match (fitted?.cost, sound.first()?.cost) {
    (some(now), some(least)) if least < now => now - least
    else => 0.0
  }

  found = comparison_of(here, attic)
  expect (found.saving() else 0.0).is_near(saving, 1e-6)
  expect found.advised()?.name == sound.first().map(it => Text(it.kind.name))
  expect found.offers.map(it => it.name) == listed.map(it => Text(it.kind.name))
  for at, offer in found.offers {
    expect offer.failures == listed[at].failures
    expect (offer.total() else -1.0).is_near(listed[at].cost else -1.0, 1e-6)
  }
}

test "closing weeks alters no comparison" (here: Draws, attic: Draws, closures: Closures) {
  expect comparison_of(here, attic, closed: closed_days(closures, 0)) == comparison_of(here, attic)
}
