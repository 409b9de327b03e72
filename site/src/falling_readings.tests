// The warning for a filter whose pressure has fallen, as the card and the bank's screen show it.
import test_tabs { BrowserTab, css }
import ./helpers { click_all, drop_warning, open_with, six_cell_logbook, warnings }
import ./rules/fixtures { on, read_every, reading, today }
import ./rules/readings { Pascals }

with test_tabs

const fallen = "The pressure has fallen since the first reading. Check the readings, look for a torn filter, or log the change."

fn open_fortnightly(pressures: [Pascals]) -> BrowserTab {
  service = read_every(14, on("2027-01-04"), pressures)
  open_with(six_cell_logbook(service.fitted, service.readings(3600)), "/")
}

test "readings that fall a little at a time give a warning, and leave the date as it was" {
  tab = open_fortnightly([150, 140, 125, 110, 100])
  expect warnings(tab) == [fallen]
  expect tab.texts(css(".verdict h2")) == ["Change Jan 3, 2028"]
}

test "a second reading gives the warning if it's under three quarters of the first" {
  (pressure, is_warned) =
    each<(Pascals, Bool)>((22, true), (149.9, true), (150, false), (220, false))
  tab = open_with(
    six_cell_logbook(on("2027-02-01"), [reading(on("2027-02-01"), 200), reading(today, pressure)]),
    "/",
  )
  expect warnings(tab) == if is_warned { [fallen] } else { [] }
}

test "a sudden drop's warning shows alone, until a counted reading comes after it" {
  expect warnings(open_fortnightly([150, 125, 100, 10])) == [drop_warning]
  expect warnings(open_fortnightly([150, 125, 100, 10, 100])) == [fallen]
}

test "the warning goes when the pressure recovers, or the change is logged" {
  expect warnings(open_fortnightly([150, 125, 100, 112.5])) == []
  tab = open_fortnightly([150, 125, 100])
  expect warnings(tab) == [fallen]
  click_all(tab, ["Log a change", "Save"])
  expect warnings(tab) == []
}
