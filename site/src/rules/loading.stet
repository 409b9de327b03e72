// How each filter of a bank has clogged, going by its own readings.
import time
import ./curve { Curve, days_spanned, fit }
import ./history { Life }
import ./logbook { Bank, Logbook }
import ./plant { FilterType, Housing }
import ./readings {
  Assessment, Correction, Point, Reading, drop_share, is_far_below, never_drops, points_of,
}

pub data Loading {
  life: Life,
  filter_type: FilterType,
  correction: Correction,
  assessments: List<Assessment>,  // This has one for each of the life's readings.
  points: List<Point>,
  curve: Curve?,
}

// One filter's readings, each with its standing. There are none if its type isn't on record.
pub spec fn assessed(logbook: Logbook, bank: Bank, index: Int) -> [Assessment] {
  filter = bank.history.filters.get(index) else return []
  filter_type = logbook.types.get(filter.type_id) else return []
  correction = Correction { common_flow: bank.housing.common_flow, exponent: filter_type.exponent }
  correction.assess_all(bank.history.life(index).readings)
}

// All that one filter's curve may be fitted to.
pub spec fn counted_points(logbook: Logbook, bank: Bank, index: Int) -> [Point] {
  opaque

  filter = bank.history.filters.get(index) else return []
  points_of(assessed(logbook, bank, index), filter.fitted)
}

pub fn loading_of(logbook: Logbook, bank: Bank, index: Size) -> Loading {
  require index < bank.history.filters.size

  claim result.life == bank.history.life(index)
    and result.life.filter == bank.history.filters[index]
  claim logbook.types.get(result.life.filter.type_id) == result.filter_type
  claim result.correction
    == Correction { common_flow: bank.housing.common_flow, exponent: result.filter_type.exponent }

  // The curve comes from this filter's readings alone, and from none with the fan stopped.
  claim identical(result.curve, fit(result.points))
  claim identical(result.points, counted_points(logbook, bank, index))
  claim if is_settled(result.points) { result.curve is not none }
  claim every point in result.points { point.reading.flow > 0 }
  claim result.assessments.map(it => it.reading) == bank.history.life(index).readings
  claim identical(
    result.assessments,
    result.correction.assess_all(bank.history.life(index).readings),
  )
  claim identical(result.points, points_of(result.assessments, result.life.filter.fitted))
  claim result.points.map(point => point.reading)
    == result.assessments.filter(it => it.standing == :counted).map(it => it.reading)

  // No curve is fitted to a pressure that's far below both of the two before it.
  claim never_drops(result.points.map(point => point.pressure))

  life = bank.history.life(index)
  filter_type = logbook.type_of(life.filter)
  correction = bank.housing.correction(filter_type)
  assessments = correction.assess_all(life.readings)
  points = points_of(assessments, life.filter.fitted)
  Loading { life, filter_type, correction, assessments, curve: fit(points), points }
}

// Returns one for each of the bank's filters, with the one in service last.
pub fn loadings_of(logbook: Logbook, bank: Bank) -> List<Loading> {
  List.filled_by(bank.history.filters.size, index => loading_of(logbook, bank, index))
}

pub const settled_points = 4
pub const settled_weeks = 4

pub spec fn is_settled(points: [Point]) -> Bool { points.size >= 4 and days_spanned(points) >= 28 }

// Returns the curve once it rests on enough readings that one of them can't swing it far.
pub fn Loading.settled_curve(self) -> Curve? {
  claim if is_settled(@points) { identical(result, @curve) } else { result is none }

  if @points.size < settled_points or days_spanned(@points) < settled_weeks * 7 { return none }
  @curve
}

// Whether there's a sudden drop with no counted reading after it.
fn Loading.has_dropped(self) -> Bool {
  claim result == any at in 0..@assessments.size {
    @assessments[at].standing == :sudden_drop
      and every later in at + 1..@assessments.size { @assessments[later].standing != :counted }
  }

  @assessments.last_where(it => it.standing is :counted | :sudden_drop)?.standing == :sudden_drop
}

pub type Warning = sudden_drop | fallen

pub fn Loading.warning(self) -> Warning? {
  claim (result == :sudden_drop) == @has_dropped()

  // A filter that has lost over a quarter of its first pressure never passes for a healthy one.
  spec has_fallen =
    @points.size > 0 and is_far_below(@points[@points.size - 1].pressure, @points[0].pressure)
  claim (result is not none) == (has_fallen or @has_dropped())

  if @has_dropped() { return :sudden_drop }
  if @has_fallen() { :fallen } else { none }
}

pub fn Loading.has_fallen(self) -> Bool {
  @points.first() is some(first)
    and @points.last() is some(latest)
    and latest.pressure < drop_share * first.pressure
}

// What a reading would be if it were logged now, which puts it last among those of its day.
pub fn Loading.assess_new(self, reading: Reading) -> Assessment {
  earlier = @points.filter(it => it.reading.day <= reading.day)
  @correction.assess(reading, earlier.map(it => it.pressure))
}

// Whether a reading is at the limit, as read or as converted from no less than a fifth of the
// common flow. This says so apart from the code.
pub spec fn shows_limit(reading: Reading, housing: Housing, filter_type: FilterType) -> Bool {
  if reading.flow == 0 or reading.is_set_aside { return false }
  limit = filter_type.limits.pressure
  if reading.pressure.units >= limit * 10 { return true }
  is_slow = reading.flow * 5 < housing.common_flow
  speed_up = if is_slow { 5.0 } else { F64(housing.common_flow) / F64(reading.flow) }
  F64(reading.pressure) * speed_up.pow(F64(filter_type.exponent)) >= F64(limit) - 1e-9
}

// Converting can round a pressure that's exactly at the limit to a hair under it.
const hair = 1e-9

// The gauge counts as well as the converted pressure, since it shows more above the common flow. A
// reading that's left out of the curve can be at the limit too, as a sudden drop or because a
// blocked filter lets so little air through.
pub fn Loading.is_at_limit(self, reading: Reading) -> Bool {
  if reading.flow == 0 or reading.is_set_aside { return false }
  limit = @filter_type.limits.pressure
  reading.pressure.units >= limit * 10 or @correction.at_least(reading) >= F64(limit) - hair
}

// Returns the age at which a reading first reached the limit.
pub fn Loading.age_at_limit(self) -> Size? {
  claim every reading in @life.readings {
    if @is_at_limit(reading) {
      result is some(age) and age <= time.days_between(@life.filter.fitted, reading.day)
    }
  }

  claim if result is some(age) {
    any reading in @life.readings {
      @is_at_limit(reading) and age == time.days_between(@life.filter.fitted, reading.day)
    }
  }

  first = try @life.readings.filter(it => @is_at_limit(it)).min_by(it => it.day.day_number())
  time.days_between(@life.filter.fitted, first.day)
}
