// Compares the filter types that a bank could use, with each changed at its own best age.
import ./costs { YearlyCost }
import ./curve { Curve }
import ./cycle { Cycle, best_cycle }
import ./history { Filter }
import ./loading { Loading, is_settled, loadings_of }
import ./logbook { Bank, Logbook }
import ./plant { FilterType, Grade, Housing }
import ./readings { is_far_below }

// What so many `filters` of a type cost in a year, and the age at which they're best changed.
pub data Mean { cost: YearlyCost, age: Int, filters: Size }

// What one type would cost in one bank. Of the filters that it's `judged` by, `failures` wouldn't
// last a week, and the mean is over the others. With no mean, the type is unsuitable.
pub data Offer {
  key type_id: Int,
  name: Text,
  mean: Mean?,
  judged: Size,
  failures: Size,
  is_from_elsewhere: Bool,
  is_fitted: Bool,
}

pub fn Offer.total(self) -> F64? { @mean?.cost.total() }

// Why the fitted type has no offer. The pressure may have fallen in the filter in service, or
// in another that the type would have been judged by.
pub type Gap = too_few_readings | fallen | fallen_in_another

// The offers with no failures are first, and then those with some, each by cost. The unsuitable
// ones are last. There's a gap just if none of them is the fitted type's.
pub data Comparison { key bank_id: Int, name: Text, grade: Grade, offers: List<Offer>, gap: Gap? }

// Returns none if the type that's fitted has no filter to be judged by yet.
pub fn Comparison.fitted(self) -> Offer? { @offers.first_where(it => it.is_fitted) }

// Returns the cheapest type with no failed filter, which may be the one that's fitted.
pub fn Comparison.advised(self) -> Offer? {
  claim if result is some(best) {
    best.failures == 0 and any it in @offers { identical(it, best) }
  }

  claim (result is none) == every it in @offers { it.failures > 0 }

  @offers.first_where(it => it.failures == 0)
}

// Rounding can put two equal costs a hair apart.
const hair = 1e-6

// Returns none unless the advised type costs less than the fitted one.
pub fn Comparison.saving(self) -> F64? {
  claim if @fitted()?.total() is some(now)
      and @advised()?.total() is some(best)
      and now - best > 1e-6 {
    identical(result, some(now - best))
  } else {
    result is none
  }

  (now, best) = (try @fitted()?.total(), try @advised()?.total())
  if now - best > hair { now - best } else { none }
}

// Returns one for each bank, with the greatest saving first.
pub fn compare_types(logbook: Logbook) -> List<Comparison> {
  trials = trials_by_type(logbook)
  comparisons = logbook.banks.map((id, bank) => compare_at(logbook, id, bank, trials))
  comparisons.sorted_by(it => -(it.saving() else 0.0))
}

// What one filter's readings show. It has `failed` if it was at its limit in its first week. One
// that has `fallen` may be leaking, so it says nothing of its type, even if its curve is settled.
type Outcome = clogged(Curve) | failed | fallen(is_settled: Bool) | too_few_readings
data Trial { bank_id: Int, housing: Housing, filter: Filter, outcome: Outcome }

fn Trial.is_evidence(self) -> Bool { @outcome is :clogged(_) | :failed }

const failure_days = 7

fn outcome_of(loading: Loading) -> Outcome {
  spec has_failed = any it in loading.points { it.age <= 7 and loading.is_at_limit(it.reading) }
  claim (result is :failed) == has_failed

  // No cost rests on a filter that has lost over a quarter of its first pressure.
  spec points = loading.points
  spec has_fallen =
    points.size > 0 and is_far_below(points[points.size - 1].pressure, points[0].pressure)
  claim if not has_failed
      and not has_fallen
      and is_settled(points)
      and loading.curve is some(curve) {
    identical(result, Outcome.clogged(curve))
  } else {
    result is not :clogged(_)
  }

  if loading.points.any(it => it.age <= failure_days and loading.is_at_limit(it.reading)) {
    return :failed
  }

  settled = loading.settled_curve()
  if loading.has_fallen() { return :fallen(settled is not none) }
  :clogged(settled else return :too_few_readings)
}

// Every filter in the log, under its type's id and with the newest first.
fn trials_by_type(logbook: Logbook) -> Map<Int, List<Trial>> {
  var trials = Map<Int, List<Trial>>()
  for bank_id, bank in logbook.banks {
    for loading in loadings_of(logbook, bank) {
      filter = loading.life.filter
      trial = Trial { bank_id, housing: bank.housing, filter, outcome: outcome_of(loading) }
      trials.get_or_insert(filter.type_id, []).push(trial)
    }
  }

  for _, edit of_type in trials {
    of_type.sort_by(it => it.filter.fitted)
    of_type.reverse()
  }

  trials
}

fn compare_at(
  logbook: Logbook,
  bank_id: Int,
  bank: Bank,
  trials: Map<Int, List<Trial>>,
) -> Comparison {
  current = bank.history.current()
  grade = logbook.type_of(current).grade
  var offers = List<Offer>(), gap: Gap? = none
  for type_id, filter_type in logbook.types {
    if filter_type.grade != grade { continue }
    of_type = trials.get(type_id) else continue
    if offer_from(best_evidence(of_type, bank_id), logbook, bank_id, bank) is some(offer) {
      offers.push(offer)
    } else if type_id == current.type_id {
      gap = gap_in(of_type, bank_id, current)
    }
  }

  offers.sort_by(it => (it.failures > 0, it.mean is none, it.total() else 0.0))
  Comparison { bank_id, name: bank.housing.name, grade, offers, gap }
}

// The trials are all of the fitted type, and none of them is evidence.
fn gap_in(trials: [Trial], bank_id: Int, current: Filter) -> Gap {
  in_service = trials.first_where(it => it.bank_id == bank_id and it.filter == current)
  if in_service?.outcome is some(:fallen(_)) { return :fallen }
  if trials.any(it => it.outcome is :fallen(true)) { :fallen_in_another } else { :too_few_readings }
}

const max_judged = 5

// Air differs from one intake to the next, so other banks only count if this one has no evidence.
fn best_evidence(trials: [Trial], bank_id: Int) -> List<Trial> {
  claim every it in result { it.is_evidence() }

  is_tried_here = trials.any(it => it.bank_id == bank_id and it.is_evidence())
  var chosen =
    trials.filter(it => (it.bank_id == bank_id or not is_tried_here) and it.is_evidence())
  chosen.truncate(min(chosen.size, max_judged))
  chosen
}

// The trials are all of one type.
fn offer_from(trials: [Trial], logbook: Logbook, bank_id: Int, bank: Bank) -> Offer? {
  proved require every it in trials { it.is_evidence() }

  claim (result is none) == trials.is_empty()

  // Every filter that has failed, or wouldn't last a week in this bank, is held against its type.
  claim if result is some(offer)
      and logbook.types.get(trials[0].filter.type_id) is some(on_record) {
    offer.failures == trials.count(it => it.fails_in(bank.housing, on_record, logbook))
      and offer.judged == trials.size
      and (offer.mean?.filters else 0) + offer.failures == offer.judged
      and (offer.mean is none) == (offer.failures == offer.judged)
  }

  newest = try trials.first()
  filter_type = logbook.type_of(newest.filter)
  prices = logbook.prices_at(bank.housing, filter_type)
  cycles = trials.filter_map(
    it => best_cycle(try it.moved_to(bank.housing, filter_type), filter_type.limits, prices)
  )
  Offer {
    type_id: newest.filter.type_id,
    name: filter_type.name,
    mean: mean_of(cycles),
    judged: trials.size,
    failures: trials.size - cycles.size,
    is_from_elsewhere: newest.bank_id != bank_id,
    is_fitted: newest.filter.type_id == bank.history.current().type_id,
  }
}

spec fn Trial.fails_in(self, housing: Housing, filter_type: FilterType, logbook: Logbook) -> Bool {
  prices = logbook.prices_at(housing, filter_type)
  @outcome is :failed
    or (@moved_to(housing, filter_type) is some(curve)
      and best_cycle(curve, filter_type.limits, prices) is none)
}

fn mean_of(cycles: [Cycle]) -> Mean? {
  if cycles.is_empty() { return none }
  Mean {
    cost: YearlyCost {
      electricity: cycles.sum(it => it.cost.electricity) / F64(cycles.size),
      changes: cycles.sum(it => it.cost.changes) / F64(cycles.size),
    },
    age: cycles.sum(it => it.age) / cycles.size,
    filters: cycles.size,
  }
}

// More air through each cell raises its drop, and more air in a week clogs it sooner.
fn Trial.moved_to(self, other: Housing, filter_type: FilterType) -> Curve? {
  :clogged(curve) = @outcome else return none
  flow_ratio = flow_per_cell(other) / flow_per_cell(@housing)
  hours_ratio = F64(other.weekly_hours) / F64(@housing.weekly_hours)
  curve.scaled(flow_ratio.pow(F64(filter_type.exponent)), flow_ratio * hours_ratio)
}

fn flow_per_cell(housing: Housing) -> F64 { F64(housing.common_flow) / F64(housing.cells) }
