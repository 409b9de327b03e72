// A reading from a filter's gauge, and how it's converted to a common airflow.
import time { Date }

// The years are limited so that a slip such as 1027 is refused where it's typed.
pub type Day = Date where 1990 <= it.year <= 2199, "Enter a date between 1990 and 2199."

pub type Tenths = Decimal(1)
pub type Pascals = Tenths where 0 <= it <= 5000, "Enter a pressure from 0 to 5000 Pa."

// Airflows are in m³/h.
pub type Flow = Int where 0 <= it <= 1_000_000, "Enter an airflow from 0 to 1000000 m³/h."
pub type CommonFlow = Int where 1 <= it <= 1_000_000, "Enter an airflow from 1 to 1000000 m³/h."

// The drop grows as the airflow to this power: about 1 for HEPA paper, and nearly 2 for a coarse
// pad.
pub type Hundredths = Decimal(2)
pub type Exponent = Hundredths where 1 <= it <= 2, "Enter an exponent from 1 to 2."

pub data Reading {
  day: Day,
  pressure: Pascals,
  flow: Flow,  // This is 0 if the fan was stopped.
  // On the day of a change, this marks a reading of the old filter.
  is_before_change: Bool = false,
  is_set_aside: Bool = false,  // An engineer doesn't trust it, as when the filter was iced.
  note: Text = "",
}

// Whether a reading counts toward the curve, and if not, why.
pub table Standing | label: Str {
  counted          | "Counted"
  fan_stopped      | "Fan stopped"
  fan_too_slow     | "Fan too slow"
  no_pressure      | "No pressure"
  set_aside        | "Set aside"
  sudden_drop      | "Sudden drop"
}

// How one filter's readings are converted.
pub data Correction { common_flow: CommonFlow, exponent: Exponent }

// Below a fifth of the common flow, converting would multiply the gauge's error by up to 25.
const slowest_share = 5

// This leaves out what the filter's other readings say.
fn Correction.standing_alone(self, reading: Reading) -> Standing {
  claim (result == :fan_stopped) == (reading.flow == 0)
  claim (result == :counted)
    == (reading.flow * 5 >= @common_flow and reading.pressure > 0 and not reading.is_set_aside)

  if reading.flow == 0 { return :fan_stopped }
  if reading.flow * slowest_share < @common_flow { return :fan_too_slow }
  if reading.pressure == 0 { return :no_pressure }
  if reading.is_set_aside { :set_aside } else { :counted }
}

// Returns what the gauge would have shown at the common flow, if the reading would count by itself.
// Only `assess` can tell whether it does count.
pub fn Correction.apply(self, reading: Reading) -> F64? {
  claim (result is not none) == (@standing_alone(reading) == :counted)

  if @standing_alone(reading) != :counted { return none }
  @at_least(reading)
}

// Converts a running fan's reading, as if taken at a fifth of the common flow if it was slower.
// Such a figure is too low for a curve, but can show that a filter is at its limit.
pub fn Correction.at_least(self, reading: Reading) -> F64 {
  is_slow = reading.flow * slowest_share < @common_flow
  speed_up = if is_slow { F64(slowest_share) } else { F64(@common_flow) / F64(reading.flow) }
  F64(reading.pressure) * speed_up.pow(F64(@exponent))
}

// A reading in the light of those before it. It has a pressure at the common flow if it counts.
pub data Assessment { reading: Reading, standing: Standing, converted: F64? = none }

// This is three quarters, less a hair so that rounding can't put exactly three quarters under it.
pub const drop_share = 0.75 - 1e-12

// The claims have their own figure, so that a slip in the one above would break them.
pub spec fn is_far_below(low: F64, high: F64) -> Bool { low < (0.75 - 1e-12) * high }

// `counted` has the converted pressures of the filter's counted readings before this one.
pub fn Correction.assess(self, reading: Reading, counted: [F64]) -> Assessment {
  claim (result.standing == :fan_stopped) == (reading.flow == 0)
  claim (result.converted is not none) == (result.standing == :counted)
  claim result.converted is none or identical(result.converted, @apply(reading))

  // A sudden drop would otherwise count, and is far below both of the last two that do.
  claim (result.standing == :sudden_drop)
    == (@apply(reading) is some(found)
      and counted.size >= 2
      and every at in counted.size - 2..counted.size { is_far_below(found, counted[at]) })
  claim result.standing == :sudden_drop or result.standing == @standing_alone(reading)

  pressure = @apply(reading) else return Assessment { reading, standing: @standing_alone(reading) }
  if counted is [.., older, newer]
      and pressure < drop_share * older
      and pressure < drop_share * newer {
    return Assessment { reading, standing: :sudden_drop }
  }

  Assessment { reading, standing: :counted, converted: pressure }
}

pub fn counted_pressures(assessments: [Assessment]) -> List<F64> {
  assessments.filter_map(it => it.converted)
}

// Whether none of the pressures is far below both of the two before it.
pub spec fn never_drops(pressures: [F64]) -> Bool {
  every at in 2..pressures.size {
    not (is_far_below(pressures[at], pressures[at - 1])
      and is_far_below(pressures[at], pressures[at - 2]))
  }
}

// The readings are all of one filter's, by day, and within a day as they were logged.
pub fn Correction.assess_all(self, readings: [Reading]) -> List<Assessment> {
  claim result.map(it => it.reading) == readings
  claim every assessment in result {
    (assessment.converted is not none) == (assessment.standing == :counted)
      and (assessment.converted is none or assessment.reading.flow > 0)
  }

  claim every at in 0..result.size {
    identical(result[at], @assess(readings[at], counted_pressures(result[..at])))
  }

  claim never_drops(counted_pressures(result))

  var assessments = List<Assessment>(), counted = List<F64>()
  for done, reading in readings {
    invariant assessments.size == done and identical(counted, counted_pressures(assessments))

    // Each pressure is judged by the two counted before it, so this holds as the list grows.
    invariant never_drops(counted)

    assessment = @assess(reading, counted)
    if assessment.converted is some(pressure) { counted.push(pressure) }
    assessments.push(assessment)
  }

  assessments
}

// A reading that counts, with the filter's age in days and the pressure at the common flow.
pub data Point { age: Int, pressure: F64, reading: Reading }

// Returns all that a curve is fitted to.
pub fn points_of(assessments: [Assessment], fitted: Day) -> List<Point> {
  claim result.map(it => it.reading)
    == assessments.filter(it => it.converted is not none).map(it => it.reading)
  claim identical(result.map(it => it.pressure), counted_pressures(assessments))
  claim every point in result { point.age == time.days_between(fitted, point.reading.day) }

  assessments.filter_map(it => it.point(fitted))
}

fn Assessment.point(self, fitted: Day) -> Point? {
  Point {
    age: time.days_between(fitted, @reading.day),
    pressure: try @converted,
    reading: @reading,
  }
}

// With a reading that doesn't count or without it, a filter's curve is fitted to the very same
// points.
pub proof fn uncounted_reading_alters_no_curve(
  correction: Correction,
  readings: [Reading],
  others: [Reading],
  drop: Size,
  fitted: Day,
) {
  require drop < readings.size and others == readings[..drop] + readings[drop + 1..]

  claim if correction.assess_all(readings) returns all
      and correction.assess_all(others) returns rest
      and all[drop].standing != :counted {
    identical(points_of(all, fitted), points_of(rest, fitted))
  }

  if correction.assess_all(readings) returns all
      and correction.assess_all(others) returns rest
      and all[drop].standing != :counted {
    others_stand(correction, all, rest, drop, rest.size)
    prove identical(all, all[..drop] + [all[drop]] + all[drop + 1..])
    prove identical(rest, all[..drop] + all[drop + 1..])
  }
}

// Whether each reading was assessed by those before it.
spec fn is_in_order(correction: Correction, assessments: [Assessment]) -> Bool {
  every at in 0..assessments.size {
    identical(
      assessments[at],
      correction.assess(assessments[at].reading, counted_pressures(assessments[..at])),
    )
  }
}

// Without a reading that doesn't count, the first `done` of the others are assessed as they were.
proof fn others_stand(
  correction: Correction,
  all: [Assessment],
  rest: [Assessment],
  drop: Size,
  done: Size,
) {
  require done <= rest.size and drop <= rest.size and all.size == rest.size + 1
  require is_in_order(correction, all)
    and is_in_order(correction, rest)
    and all[drop].converted is none
  require every at in 0..rest.size {
    rest[at].reading == all[if at < drop { at } else { at + 1 }].reading
  }

  claim identical(
    rest[..done],
    if done <= drop { all[..done] } else { all[..drop] + all[drop + 1..done + 1] },
  )

  if done > 0 {
    last = done - 1
    others_stand(correction, all, rest, drop, last)
    if last >= drop {
      prove identical(all[..done], all[..drop] + [all[drop]] + all[drop + 1..done])
    }
  }
}
