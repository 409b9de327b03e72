// A reading from a filter's gauge, and how it's converted to a common airflow.
import time { Date }

// The years are limited so that a slip such as 1027 is refused where it's typed.
pub type Day = Date where 1990 <= it.year <= 2199, "Enter a date between 1990 and 2199."

pub type Tenths = Decimal(1)
pub type Pascals = Tenths where 0 <= it <= 5000, "Enter a pressure from 0 to 5000 Pa."

// Airflows are in m³/h.
pub type Flow = Int where 0 <= it <= 1_000_000, "Enter an airflow from 0 to 1000000 m³/h."
pub type CommonFlow = Int where 1 <= it <= 1_000_000, "Enter an airflow from 1 to 1000000 m³/h."

// The drop grows as the airflow to this power: about 1 for HEPA paper, and nearly 2 for a coarse
// pad.
pub type Hundredths = Decimal(2)
pub type Exponent = Hundredths where 1 <= it <= 2, "Enter an exponent from 1 to 2."

pub data Reading {
  day: Day,
  pressure: Pascals,
  flow: Flow,  // This is 0 if the fan was stopped.
  // On the day of a change, this marks a reading of the old filter.
  is_before_change: Bool = false,
  is_set_aside: Bool = false,  // An engineer doesn't trust it, as when the filter was iced.
  note: Text = "",
}

// Whether a reading counts toward the curve, and if not, why.
pub table Standing | label: Str {
  counted          | "Counted"
  fan_stopped      | "Fan stopped"
  fan_too_slow     | "Fan too slow"
  no_pressure      | "No pressure"
  set_aside        | "Set aside"
}

// How one filter's readings are converted.
pub data Correction { common_flow: CommonFlow, exponent: Exponent }

// Below a fifth of the common flow, converting would multiply the gauge's error by up to 25.
const slowest_share = 5

// This is three quarters, less a hair so that rounding can't put exactly three quarters under it.
pub const drop_share = 0.75 - 1e-12

pub fn Correction.standing(self, reading: Reading) -> Standing {
  claim (result == :fan_stopped) == (reading.flow == 0)

  if reading.flow == 0 { return :fan_stopped }
  if reading.flow * slowest_share < @common_flow { return :fan_too_slow }
  if reading.pressure == 0 { return :no_pressure }
  if reading.is_set_aside { :set_aside } else { :counted }
}

// Returns what the gauge would have shown at the common flow, if the reading counts.
pub fn Correction.apply(self, reading: Reading) -> F64? {
  claim (result is not none) == (@standing(reading) == :counted)

  if @standing(reading) != :counted { return none }
  speed_up = F64(@common_flow) / F64(reading.flow)
  F64(reading.pressure) * speed_up.pow(F64(@exponent))
}

// A reading that counts, with the filter's age in days and the pressure at the common flow.
pub data Point { age: Int, pressure: F64, reading: Reading }

// Returns all that a curve is fitted to.
pub fn Correction.points(self, readings: [Reading], fitted: Day) -> List<Point> {
  claim every point in result { point.reading.flow > 0 }
  claim result.map(point => point.reading) == readings.filter(it => @standing(it) == :counted)

  var points = List<Point>()
  for reading in readings {
    pressure = @apply(reading) else continue
    points.push(Point { age: time.days_between(fitted, reading.day), pressure, reading })
  }

  points
}
