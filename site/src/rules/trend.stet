// Chooses the curve that the filter in service is expected to follow.
import ./curve { Curve, fit }
import ./loading { Loading, counted_points, is_settled, loading_of }
import ./logbook { Bank, Logbook }
import ./plan { Limits, longest_life }
import ./readings { Point }

// Where a forecast's curve comes from.
pub type Basis = settled | early | borrowed | no_curve

// Whether this is the trend that the filter in service should have, for the reason that's given.
pub spec fn is_trend(basis: Basis, trend: Curve?, current: Loading, last: Curve?) -> Bool {
  (own, limits) = (current.curve, current.filter_type.limits)
  if is_settled(current.points) { return basis == :settled and identical(trend, own) }
  match basis {
    :settled => false
    :early => identical(trend, own) and ends_sooner(own, last, limits)
    :borrowed => identical(trend, last) and last is not none and not ends_sooner(own, last, limits)
    :no_curve => trend is none and own is none and last is none
  }
}

spec fn ends_sooner(curve: Curve?, other: Curve?, limits: Limits) -> Bool {
  first = curve else return false
  second = other else return true
  longest_life(first, limits) < longest_life(second, limits)
}

// A young filter is expected to clog as the last of its type did here, unless its own few readings
// would reach the limit sooner.
pub fn choose_trend(logbook: Logbook, bank: Bank, current: Loading) -> (Basis, Curve?) {
  proved require if is_settled(current.points) { current.curve is not none }

  spec filters = bank.history.filters.size
  spec to_borrow = curve_to_borrow(logbook, bank, current.life.filter.type_id, filters)
  claim is_trend(result.0, result.1, current, to_borrow)

  if current.settled_curve() is some(settled) { return (:settled, settled) }
  limits = current.filter_type.limits
  match (current.curve, last_settled_curve(logbook, bank, current.life.filter.type_id)) {
    (none, none) => (:no_curve, none)
    (some(own), none) => (:early, own)
    (some(own), some(last)) if longest_life(own, limits) < longest_life(last, limits) =>
      (:early, own)
    (_, some(last)) => (:borrowed, last)
  }
}

// The curve of the last filter of this type that has a settled one, among the bank's first `count`.
pub spec fn curve_to_borrow(logbook: Logbook, bank: Bank, type_id: Int, count: Int) -> Curve? {
  if count <= 0 or count > bank.history.filters.size { return none }
  points = counted_points(logbook, bank, count - 1)
  if bank.history.filters[count - 1].type_id == type_id and is_settled(points) {
    return fit(points)
  }

  curve_to_borrow(logbook, bank, type_id, count - 1)
}

fn last_settled_curve(logbook: Logbook, bank: Bank, type_id: Int) -> Curve? {
  claim identical(result, curve_to_borrow(logbook, bank, type_id, bank.history.filters.size))

  for index, filter in reverse bank.history.filters {
    invariant identical(
      curve_to_borrow(logbook, bank, type_id, index),
      curve_to_borrow(logbook, bank, type_id, bank.history.filters.size),
    )

    if filter.type_id != type_id { continue }
    if loading_of(logbook, bank, index).settled_curve() is some(curve) { return curve }
  }

  none
}

// Whether the curve is the trend, raised to the last of the points if that's over 15% above it.
pub spec fn is_lifted(curve: Curve?, trend: Curve?, points: [Point]) -> Bool {
  known = trend else return curve is none
  if points.is_empty() { return identical(curve, trend) }
  latest = points[points.size - 1]
  height = latest.pressure / max(known.at(latest.age), 1.0)
  identical(curve, some(if height > 1.0 + 0.15 { known.scaled(height, 1.0) } else { known }))
}

// A reading that's off the curve by more than this share is more than the gauge's noise.
pub const tolerance = 0.15

// A fit smooths away a sudden rise, as from building dust. If the latest reading shows one, the
// forecast goes on from that reading.
pub fn lifted(trend: Curve, current: Loading) -> Curve {
  claim is_lifted(result, trend, current.points)

  latest = current.points.last() else return trend
  height = latest.pressure / max(trend.at(latest.age), 1.0)
  if height > 1.0 + tolerance { trend.scaled(height, 1.0) } else { trend }
}
