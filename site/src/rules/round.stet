// Checks what an engineer types on a round, while they're still standing at the gauge.
import time
import ./curve { Curve }
import ./forecast { Forecast }
import ./history { History }
import ./loading { Loading }
import ./readings { Day, Flow, Pascals, Reading, Standing, Tenths }
import ./trend { tolerance }

// Which filter was read, on the day of a change.
pub table Side | label: Str {
  old_filter   | "Old filter"
  new_filter   | "New filter"
}

// One bank's line on the sheet, as it's typed.
pub data Entry {
  pressure: Text = "",
  flow: Text = "",
  is_stopped: Bool = false,
  side: Side? = none,
}

pub fn Entry.is_blank(self) -> Bool {
  @pressure.is_blank() and @flow.is_blank() and not @is_stopped
}

// An airflow of 0 says that the fan was stopped, just as the box does.
pub fn Entry.has_no_air(self) -> Bool { @is_stopped or parse_flow(@flow) == 0 }

pub table Problem | message: Str {
  pressure        | "Needs a pressure, such as 85.5"
  flow            | "Needs an airflow, such as 12000"
  side            | "Choose the old or new filter"
  too_early       | "No filter had been fitted by then"
}

pub type Line = blank | invalid(Problem) | ready(Reading)

pub fn Entry.line(self, day: Day, history: History) -> Line {
  claim (result == :blank) == @is_blank()

  // An airflow that was typed before the box was ticked can't bring the reading into the curve.
  claim if @is_stopped and result is :ready(reading) { reading.flow == 0 }

  claim if result is :ready(reading) {
    reading.day == day and day >= history.filters[0].fitted and not reading.is_set_aside
  }

  // On the day of a change, a running fan's reading goes to the filter that was chosen, or nowhere.
  claim every at in 1..history.filters.size {
    if result is :ready(reading) and reading.flow > 0 and history.filters[at].fitted == day {
      @side is some(side) and history.is_of(if side == :old_filter { at - 1 } else { at }, reading)
    }
  }

  // Any other goes to the filter that was in by the end of the day, whatever was once chosen.
  spec is_changed = any at in 1..history.filters.size { history.filters[at].fitted == day }
  claim if result is :ready(reading) and (reading.flow == 0 or not is_changed) {
    not reading.is_before_change
  }

  // Only such a reading waits for an answer.
  claim if result == :invalid(:side) { is_changed and @side is none and not @has_no_air() }

  if @is_blank() { return :blank }
  if day < history.filters[0].fitted { return :invalid(:too_early) }
  if @is_stopped and @pressure.is_blank() { return :ready(Reading { day, pressure: 0, flow: 0 }) }
  pressure = parse_pressure(@pressure) else return :invalid(:pressure)
  if @is_stopped { return :ready(Reading { day, pressure, flow: 0 }) }
  flow = parse_flow(@flow) else return :invalid(:flow)
  if flow == 0 or not history.is_change_day(day) { return :ready(Reading { day, pressure, flow }) }
  side = @side else return :invalid(:side)
  :ready(Reading { day, pressure, flow, is_before_change: side == :old_filter })
}

// The decimal mark may be a comma, so 1,200 has to be refused, and not read as 1.2.
fn parse_pressure(typed: Str) -> Pascals? {
  text = typed.trim().replace(",", ".")
  if text.cut('.').1 is some(decimals) and decimals.size > 1 { return none }
  Pascals.of(try Tenths.read(text))
}

fn parse_flow(typed: Str) -> Flow? { Flow.of(try typed.replace(" ", "").to_int()) }

pub table Remark | label: Str             | tone: Literal {
  noted          | "Noted"                | "primary"
  as_expected    | "As expected"          | "success"
  high           | "Higher than expected" | "warning"
  low            | "Lower than expected"  | "warning"
  at_limit       | "At the limit"         | "danger"
}

pub type Verdict =
  | earlier_filter(is_sudden_drop: Bool)
  | sudden_drop(is_at_limit: Bool)
  | blocked
  | left_out(Standing)
  | converted(F64, Remark)

// `loading_at` gives one of the bank's earlier filters. The caller keeps those, since this runs at
// every key, and mustn't fit a curve.
pub fn judge(reading: Reading, forecast: Forecast, loading_at: fn(Size) -> Loading) -> Verdict {
  history = forecast.bank.history
  index = history.owner_of(reading) else panic("a line from before the first filter isn't ready")
  if index == history.filters.size - 1 {
    return judge_by(reading, forecast.loading, forecast.curve)
  }

  earlier = loading_at(index)
  if history.is_change_day(reading.day) { return judge_by(reading, earlier, earlier.curve) }
  :earlier_filter(earlier.assess_new(reading).standing == :sudden_drop)
}

fn judge_by(reading: Reading, loading: Loading, curve: Curve?) -> Verdict {
  age = time.days_between(loading.life.filter.fitted, reading.day)
  assessment = loading.assess_new(reading)
  match (assessment.converted, loading.is_at_limit(reading)) {
    (none, is_at_limit) if assessment.standing == :sudden_drop => :sudden_drop(is_at_limit)
    (none, true) => :blocked
    (none, false) => :left_out(assessment.standing)
    (some(pressure), true) => :converted(pressure, :at_limit)
    (some(pressure), false) => :converted(pressure, compare(pressure, curve?.at(age)))
  }
}

fn compare(pressure: F64, projected: F64?) -> Remark {
  expected = projected else return :noted
  error = pressure / expected - 1.0
  if error > tolerance { :high } else if error < -tolerance { :low } else { :as_expected }
}
