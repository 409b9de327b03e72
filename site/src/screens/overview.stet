// The first screen, which has every bank in the order of their next changes.
import icons { Icon }
import ./backup { ExampleNotice }
import ../app { Frame }
import ../building
import ../charts/sparkline { Sparkline }
import ../forms/bank_form { AddBank }
import ../rules/forecast { Forecast, soon_weeks }
import ../words { DropWarning, DueBadge }

view Overview() at "/" in Frame {
  var is_adding = false

  <title>"Air Filter Loading Log"</title>
  <ExampleNotice/>
  <header>
    <hgroup>
      <h1>"Filter banks"</h1>
      <p>"How far each filter has clogged, and the cheapest week to change it."</p>
    </hgroup>
    <button on.click={@is_adding = true}><Icon name={icons.plus}/>"Add a bank"</button>
    if not building.forecasts.is_empty() {
      <a class="button primary" href="/round"><Icon name={icons.clipboard_list}/>"Enter a round"</a>
    }
  </header>
  if @is_adding { <AddBank on.close={@is_adding = false}/> }
  if building.forecasts.is_empty() {
    <div class="empty">
      <h2>"No banks yet"</h2>
      <p>"A bank is a set of filter cells that share a gauge and are changed together."</p>
    </div>
  } else {
    <Totals forecasts={building.forecasts}/>
    <ul class="banks">
      for forecast in building.forecasts { <BankCard forecast={forecast}/> }
    </ul>
  }
}

view Totals(forecasts: [Forecast]) {
  urgencies = forecasts.map(it => it.urgency(building.today))
  overdue = urgencies.count(it => it == :overdue)
  cycles = forecasts.filter_map(it => it.cycle)
  cost = cycles.sum(it => it.cost.total())

  <dl class="stats">
    <div>
      <dt>"To change this week"</dt>
      <dd>{overdue + urgencies.count(it => it == :this_week)}</dd>
      <dd class.danger={overdue > 0}>"{overdue} overdue"</dd>
    </div>
    <div>
      <dt>"Coming up"</dt>
      <dd>{urgencies.count(it => it == :soon)}</dd>
      <dd>"in the next {soon_weeks} weeks"</dd>
    </div>
    <div>
      <dt>"Yearly cost"</dt>
      <dd>{words.money(cost)}</dd>
      <dd>
        if cycles.size == forecasts.size {
          "electricity and changes"
        } else {
          "for {cycles.size} of {forecasts.size} banks so far"
        }
      </dd>
    </div>
    <div>
      <dt>"Yearly saving"</dt>
      <dd>{words.money(cycles.sum(it => it.cost_at_limit.total()) - cost)}</dd>
      <dd>"against running to the limits"</dd>
    </div>
  </dl>
}

view BankCard(forecast: Forecast) {
  housing = forecast.bank.housing
  filter_type = forecast.loading.filter_type
  age = max(0, forecast.age_on(building.today))

  <li class="card bank" data-urgency={forecast.urgency(building.today)}>
    <div>
      <div class="spread">
        <h2><a href="/banks/{forecast.id}">{housing.name}</a></h2>
        <DueBadge forecast={forecast}/>
      </div>
      <small class="muted">
        if not housing.serves.is_blank() { "{housing.serves} · " }
        {filter_type.name}
      </small>
    </div>
    <p class="pressure spread">
      if forecast.curve is some(curve) {
        <strong>{words.projected(curve.at(age), filter_type.limits)}</strong>
      } else {
        "No curve yet"
      }
      <small class="muted">" limit {filter_type.limits.pressure} Pa"</small>
    </p>
    <Sparkline forecast={forecast} age={age}/>
    <p class="advice">
      <strong>{words.advice(forecast)}</strong>
      <small class="muted">
        {words.reason(forecast)}
        if forecast.basis is :early | :borrowed { " · early estimate" }
      </small>
    </p>
    <DropWarning forecast={forecast}/>
  </li>
}
