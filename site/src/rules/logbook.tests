import ./fixtures {
  bag, bag_id, day, handler_logbook, log_change, logbook_with, on, reading, supply, supply_id,
  with_closed,
}

test "a type can only be removed once no bank has had it" {
  var logbook = logbook_with([])
  other = logbook.add_type(FilterType { ..bag, name: "V-bank" })
  log_change(edit logbook, 10, type_id: other)
  expect logbook.remove_type(bag_id) fails :type_in_use
  logbook.remove_bank(supply_id)
  logbook.remove_type(bag_id)
  expect logbook.types.keys() == [other]
}

test "a filter needs a type that's on record" {
  var logbook = logbook_with([])
  expect log_change(edit logbook, 10, type_id: 99) fails :gone
}

test "two banks, or two types, can't share a name" {
  var logbook = logbook_with([])
  first = Filter { fitted: day(0), type_id: bag_id }
  expect logbook.add_type(bag) fails :name_taken
  expect logbook.add_bank(supply, first) fails :name_taken

  other_type = logbook.add_type(FilterType { ..bag, name: "V-bank" })
  other_bank = logbook.add_bank(Housing { ..supply, name: "Extract" }, first)
  expect logbook.edit_type(other_type, bag) fails :name_taken
  expect logbook.edit_housing(other_bank, supply) fails :name_taken
  logbook.edit_type(bag_id, bag)
  logbook.edit_housing(supply_id, supply)
}

test "a saved logbook reads back, unless it has been made to break a rule" {
  var logbook = logbook_with([reading(7, 50)])
  log_change(edit logbook, 10)
  saved = json.encode(logbook)
  expect json.try_decode<Logbook>(saved) == logbook

  (from, to) =
    each(("2026-01-12", "2026-01-01"), ("2026-01-15", "2026-01-05"), (`"type_id":1`, `"type_id":7`))
  expect json.try_decode<Logbook>(saved.replace(from, to)) is none
}

test "a bank can't be put in a handler that isn't on record, even by a backup" {
  var logbook = logbook_with([])
  lost = Housing { ..supply, name: "Lost", handler_id: 99 }
  expect logbook.edit_housing(supply_id, lost) fails :gone
  expect logbook.add_bank(lost, Filter { fitted: day(0), type_id: bag_id }) fails :gone

  saved = json.encode(handler_logbook())
  expect json.try_decode<Logbook>(saved) == handler_logbook()
  expect json.try_decode<Logbook>(saved.replace(`"handler_id":5`, `"handler_id":9`)) is none
}

test "a backup keeps the closed weeks, and is refused if one doesn't begin on a Monday in range" {
  logbook = with_closed(logbook_with([]), [on("2027-03-17"), on("2027-03-07")])
  saved = json.encode(logbook)
  expect json.try_decode<Logbook>(saved) == logbook
  wrong = each("2027-03-16", "1989-12-25", "2200-01-06")
  expect json.try_decode<Logbook>(saved.replace("2027-03-15", wrong)) is none
}
