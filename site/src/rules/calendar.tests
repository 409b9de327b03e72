// Whole logs that are drawn from anything that the forms accept.
import csv
import json
import ./comparison { compare_types }
import ./exports { changes_ics, readings_csv }
import ./fixtures { Closures, add_readings, closed_days, day, with_closed }
import ./history { Filter }
import ./logbook { Logbook }
import ./plant { FilterType, Handler, Housing }
import ./readings { Reading }
import ./suggestion { suggestions_of }

data Draw {
  housing: Housing,
  handler: Handler?,
  filter_type: FilterType,
  taken: List<(u8, Reading)>,
  change: u8,
}

fn Draw.logbook(self) -> Logbook {
  var logbook = Logbook()
  type_id = logbook.add_type(@filter_type)
  handler_id = @handler.map(it => logbook.add_handler(it))
  id = logbook.add_bank(Housing { ..@housing, handler_id }, Filter { fitted: day(-1), type_id })
  logbook.edit_history(id, history => history.fit(Filter { fitted: day(@change), type_id }))
  add_readings(edit logbook, @taken.map(it => Reading { ..it.1, day: day(it.0) }), bank_id: id)
  logbook
}

// Only a bank's first change has a claim.
test "no later change keeps a filter past its maximum age or its curve's limit" (draw: Draw) {
  suggestions = suggestions_of(draw.logbook(), day(256))
  changes = months_ahead(suggestions, Set(), day(256)).flat_map(it => it.changes())
  limits = draw.filter_type.limits
  for at in 1..changes.size {
    life = time.days_between(changes[at - 1].day, changes[at].day)
    expect 7 <= life <= limits.weeks * 7
    expect (suggestions[0].forecast.curve?.at(life) else 0.0) <= F64(limits.pressure)
  }
}

test "no closed week keeps a later filter past its limits, or makes two changes share a day" (
  draw: Draw,
  closures: Closures,
) {
  logbook = with_closed(draw.logbook(), closed_days(closures, 252))
  suggestions = suggestions_of(logbook, day(256))
  changes = months_ahead(suggestions, logbook.closed_weeks, day(256)).flat_map(it => it.changes())
  limits = draw.filter_type.limits
  for at in 1..changes.size {
    life = time.days_between(changes[at - 1].day, changes[at].day)
    expect 1 <= life <= limits.weeks * 7
    expect (suggestions[0].forecast.curve?.at(life) else 0.0) <= F64(limits.pressure)
  }
}

test "any log reads back from its backup, and can be compared and exported" (draw: Draw) {
  logbook = draw.logbook()
  expect json.try_decode<Logbook>(json.encode(logbook)) == logbook
  expect compare_types(logbook)[0].offers
    .all(it => it.mean is none or it.total()?.is_finite() == true)
  expect csv.rows(readings_csv(logbook), ',').size == 1 + draw.taken.size
  lines = changes_ics(suggestions_of(logbook, day(256)), day(256)).lines()
  expect lines.count(it => it == "BEGIN:VEVENT") == 1 and lines.all(it => it.size <= 75)
}
