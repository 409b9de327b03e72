// Each bank's filter types, by what they cost in a year.
import ../app { Frame }
import ../building
import ../rules/comparison { Comparison, Gap, Offer, compare_types }
import ../rules/loading { settled_points, settled_weeks }
import ../words

view Compare() at "/compare" in Frame {
  live comparisons = compare_types(building.logbook)
  live saving = @comparisons.sum(it => it.saving() else 0.0)

  <title>"Filter types by yearly cost"</title>
  <header>
    <hgroup>
      <h1>"Filter types by yearly cost"</h1>
      <p>
        "Types of the same grade, each changed at its best age."
        if building.logbook.handlers.size > 0 {
          " Labor includes a whole shutdown for each change."
        }
        if @saving > 0.0 {
          <strong class="total">" Switching could save {words.money(@saving)} a year."</strong>
        }
      </p>
    </hgroup>
    <ul class="legend">
      <li class="key-electricity">"Fan electricity"</li>
      <li class="key-changes">"Filters and labor"</li>
      <li class="key-estimated">"Estimated from other banks"</li>
    </ul>
  </header>
  if @comparisons.is_empty() {
    <div class="empty"><p>"Add a bank, and its filter types are compared here."</p></div>
  }
  <div class="comparisons">
    for comparison in @comparisons { <BankComparison comparison={comparison}/> }
  </div>
}

view BankComparison(comparison: Comparison) {
  dearest = max(1.0, comparison.offers.filter_map(it => it.total()).max() else 0.0)

  <article class="card">
    <div class="spread">
      <h2><a href="/banks/{comparison.bank_id}">{comparison.name}</a></h2>
      <span class="badge">{comparison.grade.label}</span>
    </div>
    <p class="finding" class.saves={comparison.saving() is not none}>{finding(comparison)}</p>
    for offer in comparison.offers { <OfferBar offer={offer} dearest={dearest}/> }
  </article>
}

fn finding(comparison: Comparison) -> Text {
  if comparison.gap is some(gap) { return why_no_cost(gap) }
  if comparison.offers.size == 1 { return "There's no other type of this grade to compare yet." }
  best = comparison.advised() else return "Each of these has a failed filter, so none is advised."
  if comparison.saving() is some(saving) {
    verb = if best.is_from_elsewhere { "might" } else { "would" }
    return "{best.name} {verb} save {words.money(saving)} a year."
  }

  if comparison.offers.all(it => it.failures == 0) { return "The fitted type is the cheapest." }
  name = if comparison.fitted()?.failures == 0 { "The fitted type" } else { best.name }
  "{name} is the cheapest of those with no failed filter."
}

fn why_no_cost(gap: Gap) -> Text {
  match gap {
    :too_few_readings => "The fitted type has no cost yet. That takes {settled_points} readings over {settled_weeks} weeks."
    :fallen => "The fitted type has no cost, because its pressure has fallen."
    :fallen_in_another =>
      "The fitted type has no cost, because its pressure has fallen in another filter."
  }
}

view OfferBar(offer: Offer, dearest: F64) {
  place = if offer.is_from_elsewhere { "elsewhere" } else { "here" }
  judged = offer.judged.with_noun("filter", "filters")

  <div class="offer">
    <div class="spread">
      <span class="name">
        {offer.name} if offer.is_fitted { " " <span class="badge primary">"Fitted"</span> }
      </span>
      <strong class="cost">{offer.total().map(it => words.money(it)) else "Unsuitable"}</strong>
    </div>
    if offer.mean is some(mean) {
      cost = mean.cost
      <div class="bar" class.estimated={offer.is_from_elsewhere}>
        <span
          class="key-electricity"
          style.width="{(100.0 * cost.electricity / dearest).round_to(1)}%"
        ></span>
        <span
          class="key-changes"
          style.width="{(100.0 * cost.changes / dearest).round_to(1)}%"
        ></span>
      </div>
      <small class="spread muted">
        <span class="evidence">
          "Every {words.weeks(mean.age)}, from {mean.filters.with_noun("filter", "filters")} {place}"
        </span>
        <span class="parts">"{words.money(cost.electricity)} + {words.money(cost.changes)}"</span>
      </small>
    } else {
      <small class="evidence muted">"From {judged} {place}"</small>
    }
    if offer.failures > 0 {
      <small class="failures warning">"{offer.failures} of {judged} wouldn't last a week"</small>
    }
  </div>
}
