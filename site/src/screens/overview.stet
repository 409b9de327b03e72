// The first screen, which has every bank in the order of their next changes.
import icons { Icon }
import ./backup { ExampleNotice }
import ./bank_marks { DueBadge, PressureWarning }
import ../app { Frame }
import ../building
import ../charts/sparkline { Sparkline }
import ../forms/bank_form { AddBank }
import ../rules/suggestion { Suggestion, soon_weeks }
import ../words

view Overview() at "/" in Frame {
  var is_adding = false

  <title>"Air Filter Loading Log"</title>
  <ExampleNotice/>
  <header>
    <hgroup>
      <h1>"Filter banks"</h1>
      <p>"How far each filter has clogged, and the cheapest week to change it."</p>
    </hgroup>
    <button on.click={@is_adding = true}><Icon name={icons.plus}/>"Add a bank"</button>
    if not building.suggestions.is_empty() {
      <a class="button primary" href="/round"><Icon name={icons.clipboard_list}/>"Enter a round"</a>
    }
  </header>
  if @is_adding { <AddBank on.close={@is_adding = false}/> }
  if building.suggestions.is_empty() {
    <div class="empty">
      <h2>"No banks yet"</h2>
      <p>"A bank is a set of filter cells that share a gauge and are changed together."</p>
    </div>
  } else {
    <Totals suggestions={building.suggestions}/>
    <ul class="banks">
      for suggestion in building.suggestions key suggestion.forecast.id {
        <BankCard suggestion={suggestion}/>
      }
    </ul>
  }
}

view Totals(suggestions: [Suggestion]) {
  urgencies = suggestions.map(it => it.urgency(building.today))
  overdue = urgencies.count(it => it == :overdue)
  cycles = suggestions.filter_map(it => it.forecast.cycle)
  cost = cycles.sum(it => it.cost.total())

  <dl class="stats">
    <div>
      <dt>"To change this week"</dt>
      <dd>{overdue + urgencies.count(it => it == :this_week)}</dd>
      <dd class.danger={overdue > 0}>"{overdue} overdue"</dd>
    </div>
    <div>
      <dt>"Coming up"</dt>
      <dd>{urgencies.count(it => it == :soon)}</dd>
      <dd>"in the next {soon_weeks} weeks"</dd>
    </div>
    <div>
      <dt>"Yearly cost"</dt>
      <dd>{words.money(cost)}</dd>
      <dd>
        if cycles.size == suggestions.size {
          "electricity and changes"
        } else {
          "for {cycles.size} of {suggestions.size} banks so far"
        }
      </dd>
    </div>
    <div>
      <dt>"Yearly saving"</dt>
      <dd>{words.money(cycles.sum(it => it.cost_at_limit.total()) - cost)}</dd>
      <dd>"against running to the limits"</dd>
    </div>
  </dl>
}

view BankCard(suggestion: Suggestion) {
  forecast = suggestion.forecast
  housing = forecast.bank.housing
  filter_type = forecast.loading.filter_type
  age = max(0, forecast.age_on(building.today))

  <li class="card bank" data-urgency={suggestion.urgency(building.today)}>
    <div>
      <div class="spread">
        <h2><a href="/banks/{forecast.id}">{housing.name}</a></h2>
        <DueBadge suggestion={suggestion}/>
      </div>
      <small class="muted">
        if not housing.serves.is_blank() { "{housing.serves} · " }
        {filter_type.name}
      </small>
    </div>
    <p class="pressure spread">
      if forecast.curve is some(curve) {
        <strong>{words.projected(curve.at(age), filter_type.limits)}</strong>
      } else {
        "No curve yet"
      }
      <small class="muted">" limit {filter_type.limits.pressure} Pa"</small>
    </p>
    <Sparkline suggestion={suggestion} age={age}/>
    <p class="advice">
      <strong>{words.advice(suggestion)}</strong>
      <small class="muted">
        {words.reason(suggestion)}
        if forecast.basis is :early | :borrowed { " · early estimate" }
      </small>
    </p>
    <PressureWarning forecast={forecast}/>
  </li>
}
