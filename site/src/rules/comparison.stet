// Compares the filter types that a bank could use, with each changed at its own best age.
import ./costs { YearlyCost }
import ./curve { Curve }
import ./cycle { Cycle, best_cycle }
import ./history { Filter }
import ./loading { Loading, is_settled, loadings_of }
import ./logbook { Bank, Logbook }
import ./plant { FilterType, Grade, Housing }
import ./readings { is_far_below }

// What a type's filters cost in a year, and the age at which they're best changed.
pub data Mean { cost: YearlyCost, age: Int }

// What one type would cost in one bank. Of the filters that it's judged by, `failures` wouldn't
// last a week, and the mean is over the other `lives`. With no mean, the type is unsuitable.
pub data Offer {
  key type_id: Int,
  name: Text,
  mean: Mean?,
  lives: Size,
  failures: Size,
  is_from_elsewhere: Bool,
  is_fitted: Bool,
}

pub fn Offer.total(self) -> F64? { @mean?.cost.total() }

// Why the fitted type has no offer, if it has none. The pressure may have fallen in the filter in
// service, or in another that the type would have been judged by.
pub type Gap = too_few_readings | fallen | fallen_in_another

// The offers with no failures are first, and then those with some, each by cost. The unsuitable
// ones are last.
pub data Comparison { key bank_id: Int, name: Text, grade: Grade, offers: List<Offer>, gap: Gap }

// Returns none if the type that's fitted has no filter to be judged by yet.
pub fn Comparison.fitted(self) -> Offer? { @offers.first_where(it => it.is_fitted) }

// Returns the cheapest type with no failed filter, which may be the one that's fitted.
pub fn Comparison.advised(self) -> Offer? {
  claim if result is some(best) {
    best.failures == 0 and any it in @offers { identical(it, best) }
  }

  claim (result is none) == every it in @offers { it.failures > 0 }

  @offers.first_where(it => it.failures == 0)
}

// Rounding can put two equal costs a hair apart.
const hair = 1e-6

// Returns none unless the advised type costs less than the fitted one.
pub fn Comparison.saving(self) -> F64? {
  claim if @fitted()?.total() is some(now)
      and @advised()?.total() is some(best)
      and now - best > 1e-6 {
    identical(result, some(now - best))
  } else {
    result is none
  }

  (now, best) = (try @fitted()?.total(), try @advised()?.total())
  if now - best > hair { now - best } else { none }
}

// Returns one for each bank, with the greatest saving first.
pub fn compare_types(logbook: Logbook) -> List<Comparison> {
  (trials, leaks) = evidence_in(logbook)
  comparisons = logbook.banks.map((id, bank) => compare_at(logbook, id, bank, trials, leaks))
  comparisons.sorted_by(it => -(it.saving() else 0.0))
}

// A filter shows how its type clogs if it was read often enough, or if it failed in its first week.
type Outcome = clogged(Curve) | failed
data Trial { bank_id: Int, housing: Housing, filter: Filter, outcome: Outcome }

const failure_days = 7

fn outcome_of(loading: Loading) -> Outcome? {
  spec has_failed = any it in loading.points { it.age <= 7 and loading.is_at_limit(it.reading) }
  claim (result is some(:failed)) == has_failed

  // No cost rests on a filter that has lost over a quarter of its first pressure.
  spec points = loading.points
  spec has_fallen =
    points.size > 0 and is_far_below(points[points.size - 1].pressure, points[0].pressure)
  claim if not has_failed
      and not has_fallen
      and is_settled(points)
      and loading.curve is some(curve) {
    identical(result, some(Outcome.clogged(curve)))
  } else {
    has_failed or result is none
  }

  if loading.points.any(it => it.age <= failure_days and loading.is_at_limit(it.reading)) {
    return :failed
  }

  if loading.has_fallen() { return none }
  :clogged(try loading.settled_curve())
}

// A filter that's left out, since its pressure has fallen.
data Leak { bank_id: Int, filter: Filter, is_settled: Bool }

// The newest trial is first.
fn evidence_in(logbook: Logbook) -> (List<Trial>, List<Leak>) {
  var trials = List<Trial>(), leaks = List<Leak>()
  for bank_id, bank in logbook.banks {
    for loading in loadings_of(logbook, bank) {
      filter = loading.life.filter
      if outcome_of(loading) is some(outcome) {
        trials.push(Trial { bank_id, housing: bank.housing, filter, outcome })
      } else if loading.has_fallen() {
        leaks.push(Leak { bank_id, filter, is_settled: loading.settled_curve() is not none })
      }
    }
  }

  (trials.sorted_by(it => it.filter.fitted).reversed(), leaks)
}

fn compare_at(
  logbook: Logbook,
  bank_id: Int,
  bank: Bank,
  trials: [Trial],
  leaks: [Leak],
) -> Comparison {
  grade = logbook.type_of(bank.history.current()).grade
  var offers = List<Offer>()
  for type_id, filter_type in logbook.types {
    if filter_type.grade != grade { continue }
    evidence = best_evidence(trials.filter(it => it.filter.type_id == type_id), bank_id)
    offers.push(offer_from(evidence, logbook, bank_id, bank) else continue)
  }

  offers.sort_by(it => (it.failures > 0, it.mean is none, it.total() else 0.0))
  gap = gap_at(bank_id, bank.history.current(), leaks)
  Comparison { bank_id, name: bank.housing.name, grade, offers, gap }
}

fn gap_at(bank_id: Int, current: Filter, leaks: [Leak]) -> Gap {
  if leaks.any(it => it.bank_id == bank_id and it.filter == current) { return :fallen }
  would_have_cost = leaks.any(it => it.is_settled and it.filter.type_id == current.type_id)
  if would_have_cost { :fallen_in_another } else { :too_few_readings }
}

const max_lives = 5

// Air differs from one intake to the next, so other banks only count if this one has no trial.
fn best_evidence(trials: [Trial], bank_id: Int) -> List<Trial> {
  is_tried_here = trials.any(it => it.bank_id == bank_id)
  var chosen = trials.filter(it => it.bank_id == bank_id or not is_tried_here)
  chosen.truncate(min(chosen.size, max_lives))
  chosen
}

// The trials are all of one type.
fn offer_from(trials: [Trial], logbook: Logbook, bank_id: Int, bank: Bank) -> Offer? {
  claim (result is none) == trials.is_empty()

  // Every filter that has failed, or wouldn't last a week in this bank, is held against its type.
  claim if result is some(offer)
      and logbook.types.get(trials[0].filter.type_id) is some(on_record) {
    offer.failures == trials.count(it => it.fails_in(bank.housing, on_record, logbook))
      and offer.lives + offer.failures == trials.size
      and (offer.mean is none) == (offer.lives == 0)
  }

  newest = try trials.first()
  filter_type = logbook.type_of(newest.filter)
  prices = logbook.prices_at(bank.housing, filter_type)
  cycles = trials.filter_map(
    it => best_cycle(try it.moved_to(bank.housing, filter_type), filter_type.limits, prices)
  )
  Offer {
    type_id: newest.filter.type_id,
    name: filter_type.name,
    mean: mean_of(cycles),
    lives: cycles.size,
    failures: trials.size - cycles.size,
    is_from_elsewhere: newest.bank_id != bank_id,
    is_fitted: newest.filter.type_id == bank.history.current().type_id,
  }
}

spec fn Trial.fails_in(self, housing: Housing, filter_type: FilterType, logbook: Logbook) -> Bool {
  prices = logbook.prices_at(housing, filter_type)
  @outcome is :failed
    or (@moved_to(housing, filter_type) is some(curve)
      and best_cycle(curve, filter_type.limits, prices) is none)
}

fn mean_of(cycles: [Cycle]) -> Mean? {
  if cycles.is_empty() { return none }
  Mean {
    cost: YearlyCost {
      electricity: cycles.sum(it => it.cost.electricity) / F64(cycles.size),
      changes: cycles.sum(it => it.cost.changes) / F64(cycles.size),
    },
    age: cycles.sum(it => it.age) / cycles.size,
  }
}

// More air through each cell raises its drop, and more air in a week clogs it sooner.
fn Trial.moved_to(self, other: Housing, filter_type: FilterType) -> Curve? {
  :clogged(curve) = @outcome else return none
  flow_ratio = flow_per_cell(other) / flow_per_cell(@housing)
  hours_ratio = F64(other.weekly_hours) / F64(@housing.weekly_hours)
  curve.scaled(flow_ratio.pow(F64(filter_type.exponent)), flow_ratio * hours_ratio)
}

fn flow_per_cell(housing: Housing) -> F64 { F64(housing.common_flow) / F64(housing.cells) }
