// Drawn logs, against a plain model of which readings count.
import csv
import ./comparison { compare_types }
import ./exports { readings_csv }
import ./fixtures { add_readings, day, log_change, logbook_with, reading, supply_id }
import ./readings { Flow, Pascals }
import ./round { judge }
import ./suggestion { suggestions_of }

// Several of these are just three quarters of another, or a tenth under that. The limit is 250 Pa.
const pressures: List<Pascals> = [100.4, 75.3, 75.2, 10, 56.4, 133.8, 134, 200, 260, 400, 0]
const flows: List<Flow> = [3600, 3600, 3600, 3600, 2700, 2400, 1800, 36_000, 700, 0]

type Week = Int where 0 <= it <= 12
data Draw { week: Week, pressure: u8, flow: u8, trust: u8 }

fn Draw.reading(self) -> Reading {
  taken = reading(7 * @week, pressures[@pressure % pressures.size], flow: flows[@flow % flows.size])
  Reading { ..taken, is_set_aside: @trust % 8 == 7 }
}

// The second filter goes in between two weeks' readings.
const change_day = 38

// Each filter begins with two sound readings, so that most of those drawn can be judged.
fn readings_from(draws: [Draw]) -> List<Reading> {
  [0, 1, change_day, change_day + 1].map(number => reading(number, 100.4))
    + draws.map(it => it.reading())
}

fn logbook_of(readings: [Reading]) -> Logbook {
  var logbook = logbook_with([])
  log_change(edit logbook, change_day)
  add_readings(edit logbook, readings)
  logbook
}

// A bag's drop goes as the square of the flow, so whole numbers decide this exactly.
fn is_under_three_quarters(low: Reading, high: Reading) -> Bool {
  4 * low.pressure.units * high.flow * high.flow < 3 * high.pressure.units * low.flow * low.flow
}

// Returns each reading with its label, by day and then as logged.
fn model(readings: [Reading]) -> List<(Reading, Text)> {
  var labeled = List<(Reading, Text)>(), counted = List<Reading>()
  for number in 0..=84 {
    if number == change_day { counted.clear() }
    for taken in readings.filter(it => it.day == day(number)) {
      label = model_label(taken, counted)
      if label == "Counted" { counted.push(taken) }
      labeled.push((taken, label))
    }
  }

  labeled
}

fn model_label(taken: Reading, counted: [Reading]) -> Text {
  if taken.flow == 0 { return "Fan stopped" }
  if taken.flow < 720 { return "Fan too slow" }
  if taken.pressure == 0 { return "No pressure" }
  if taken.is_set_aside { return "Set aside" }
  if counted.size < 2 { return "Counted" }
  is_drop = counted[counted.size - 2..].all(it => is_under_three_quarters(taken, it))
  if is_drop { "Sudden drop" } else { "Counted" }
}

test "sudden drops alter no curve, cost or comparison, and put no change off" (
  draws: List<Draw>,
  today: u8,
) {
  readings = readings_from(draws)
  logged = logbook_of(readings)
  sound = logbook_of(model(readings).filter(it => it.1 != "Sudden drop").map(it => it.0))
  expect curves_in(logged) == curves_in(sound)
  expect compare_types(logged) == compare_types(sound)

  (found, wanted) = (suggestions_of(logged, day(today))[0], suggestions_of(sound, day(today))[0])
  expect found.forecast.curve == wanted.forecast.curve
    and found.forecast.costs == wanted.forecast.costs
  expect found.forecast.cycle == wanted.forecast.cycle
  expect found.plan.day <= wanted.plan.day and found.plan.last_day <= wanted.plan.last_day
}

test "no reading that's left out, for any reason, alters a comparison" (draws: List<Draw>) {
  readings = readings_from(draws)
  counted = model(readings).filter(it => it.1 == "Counted").map(it => it.0)
  expect compare_types(logbook_of(readings)) == compare_types(logbook_of(counted))
}

test "a filter isn't compared until its curve is settled, whatever was read with the fan stopped" {
  young = [reading(0, 50), reading(9, 59), reading(18, 68), reading(28, 5000, flow: 0)]
  expect compare_types(logbook_with(young))[0].offers.is_empty()
  expect compare_types(logbook_with(young + [reading(28, 78)]))[0].offers.size == 1
}

fn curves_in(logbook: Logbook) -> List<Curve?> {
  bank = logbook.banks.get(supply_id) else panic("it has that bank")
  loadings_of(logbook, bank).map(it => it.curve)
}

test "the CSV labels each reading as the model does, and converts just those that count" (
  draws: List<Draw>,
) {
  readings = readings_from(draws)
  rows = csv.rows(readings_csv(logbook_of(readings)), ',')[1..]
  expect rows.map(row => row[7]) == model(readings).map(it => it.1)
  expect rows.all(row => row[6].is_empty() == (row[7] != "Counted"))
}

test "the filter in service has the warning that its readings call for" (draws: List<Draw>) {
  readings = readings_from(draws)
  in_service = model(readings).filter(it => it.0.day >= day(change_day))
  counted = in_service.filter(it => it.1 == "Counted").map(it => it.0)
  wanted: Warning? = if in_service.last_where(it => it.1 is "Counted" | "Sudden drop")?.1
      != "Counted" {
    :sudden_drop
  } else if is_under_three_quarters(counted[counted.size - 1], counted[0]) {
    :fallen
  } else {
    none
  }

  expect suggestions_of(logbook_of(readings), day(84))[0].forecast.loading.warning() == wanted
}

test "a round's line is called a sudden drop just if it will be one once it's saved" (
  draws: List<Draw>,
  typed: Draw,
) {
  (readings, new) = (readings_from(draws), typed.reading())
  logbook = logbook_of(readings)
  forecast = suggestions_of(logbook, day(84))[0].forecast
  verdict = judge(new, forecast, index => loading_of(logbook, forecast.bank, index))
  saved = model(readings + [new]).last_where(it => it.0 == new) else panic("it was logged")
  expect (verdict is :sudden_drop(_) | :earlier_filter(true)) == (saved.1 == "Sudden drop")
}
