// One bank, with the suggested change and the reasons for it.
import icons { Icon }
import locale
import ./bank_marks { DueBadge, PressureWarning }
import ../app { Frame }
import ../building
import ../charts/cost_chart { CostChart }
import ../charts/pressure_chart { ForecastChart }
import ../forms/bank_form { EditBankForm }
import ../forms/change_form { ChangeForm }
import ../forms/reading_form { ReadingForm }
import ../forms/shutdown_form { ShutdownForm }
import ../rules/closed_weeks { is_closed }
import ../rules/forecast { Forecast }
import ../rules/loading { Loading, settled_points, settled_weeks }
import ../rules/shutdowns { Shutdown, saving_at }
import ../rules/suggestion { Suggestion }
import ../tables/filter_table { FilterTable }
import ../tables/reading_table { ReadingTable }
import ../words

view BankScreen(id: Int) at "/banks/{id}" in Frame {
  if building.suggestion_for(id) is some(suggestion) {
    forecast = suggestion.forecast
    <title>{forecast.bank.housing.name}</title>
    <Heading suggestion={suggestion}/>
    <PressureWarning forecast={forecast}/>
    <Verdict suggestion={suggestion}/>
    <Figures forecast={forecast}/>
    <div class="charts" data-urgency={suggestion.urgency(building.today)}>
      <section class="stack clogging">
        <hgroup><h2>"Clogging"</h2><p class="basis">{basis_of(forecast)}</p></hgroup>
        <ForecastChart suggestion={suggestion}/>
      </section>
      if forecast.cycle is some(cycle) {
        <section class="stack">
          <hgroup>
            <h2>"Yearly cost by life"</h2>
            <p>
              "Short lives waste filters, and long ones electricity."
              if forecast.handler is not none {
                " Labor includes a whole shutdown for each change."
              }
            </p>
          </hgroup>
          <CostChart forecast={forecast} cycle={cycle}/>
        </section>
      }
    </div>
    <section><h2>"Filters"</h2><FilterTable bank_id={id} bank={forecast.bank}/></section>
    <section><h2>"Readings"</h2><ReadingTable bank_id={id} bank={forecast.bank}/></section>
  } else {
    <title>"No such bank"</title>
    <div class="empty"><h1>"There's no such bank"</h1><a href="/">"See all the banks"</a></div>
  }
}

type Form = housing | change | shutdown | reading

view Heading(suggestion: Suggestion) {
  var open_form: Form? = none

  forecast = suggestion.forecast
  (id, bank, housing) = (forecast.id, forecast.bank, forecast.bank.housing)

  <header>
    <hgroup>
      <h1>{housing.name}</h1>
      <p>
        if not housing.serves.is_blank() { "{housing.serves} · " }
        "{housing.cells} × {forecast.loading.filter_type.name}, "
        "fitted {words.date(forecast.loading.life.filter.fitted)}"
      </p>
    </hgroup>
    <button class="ghost" on.click={@open_form = :housing}>
      <Icon name={icons.pencil}/>"Edit bank"
    </button>
    <button on.click={@open_form = :change}><Icon name={icons.refresh_cw}/>"Log a change"</button>
    if forecast.handler is not none {
      <button on.click={@open_form = :shutdown}><Icon name={icons.power}/>"Log a shutdown"</button>
    }
    <button class="primary" on.click={@open_form = :reading}>
      <Icon name={icons.plus}/>"Add a reading"
    </button>
  </header>
  match @open_form {
    some(:housing) => <EditBankForm id={id} saved={housing} on.close={@open_form = none}/>
    some(:change) => <ChangeForm bank_id={id} bank={bank} on.close={@open_form = none}/>
    some(:shutdown) => <ShutdownForm key={id} suggestion={suggestion} on.close={@open_form = none}/>
    some(:reading) => <ReadingForm bank_id={id} bank={bank} on.close={@open_form = none}/>
    none => {}
  }
}

view Verdict(suggestion: Suggestion) {
  forecast = suggestion.forecast

  <div class="verdict" data-urgency={suggestion.urgency(building.today)}>
    <p class="week-number"><small>"Week "</small>{suggestion.plan.day.iso_week().1}</p>
    <div>
      <div class="row"><h2>{words.advice(suggestion)}</h2><DueBadge suggestion={suggestion}/></div>
      <p class="why">
        "{closed_sentence(forecast)}{cost_sentence(suggestion)}{deadline_sentence(forecast)}"
      </p>
      <ClosedWarning suggestion={suggestion}/>
      if suggestion.shutdown is some(shutdown) {
        <OtherBanks id={forecast.id} shutdown={shutdown}/>
      }
    </div>
  </div>
}

view ClosedWarning(suggestion: Suggestion) {
  if why_still_closed(suggestion) is some(why) {
    <p class="still-closed"><strong>"The suggested week is closed, "</strong>{why}</p>
  }
}

// A limit outranks a closed week. An overdue bank has no week to warn of.
fn why_still_closed(suggestion: Suggestion) -> Str? {
  if suggestion.urgency(building.today) == :overdue { return none }
  if suggestion.is_brought_forward() {
    if not is_closed(building.logbook.closed_weeks, suggestion.plan.day) { return none }
    return "but another bank's limit calls for a shutdown then."
  }

  match try suggestion.forecast.obstacle {
    :too_young => "but this filter is too young to change before the closure, and a new one wouldn't last through it either."
    :no_open_day => "but no open day is left before this filter's limit."
  }
}

view OtherBanks(id: Int, shutdown: Shutdown) {
  others = shutdown.changes.filter(it => it.bank_id != id)

  <p class="others">
    "This shutdown of {shutdown.handler.name} "
    if others.is_empty() { "takes no other bank" } else { "also takes " }
    for at, other in others key other.bank_id {
      bank = building.logbook.banks.get(other.bank_id) else continue
      if at > 0 {
        if at + 1 == others.size { " and " } else { ", " }
      }
      <a href="/banks/{other.bank_id}">{bank.housing.name}</a>
    }
    "."
  </p>
}

fn closed_sentence(forecast: Forecast) -> Text {
  if not forecast.is_moved() { return "" }
  "It would have had {words.days_of(forecast.unmoved)}, but that week is closed. "
}

fn cost_sentence(suggestion: Suggestion) -> Text {
  forecast = suggestion.forecast
  if suggestion.is_brought_forward() {
    saving =
      saving_at(forecast, forecast.age_on(suggestion.plan.day), forecast.age_on(forecast.own.day))
    return "Its own week is {words.days_of(forecast.own)}, but sharing a shutdown saves {words.money(saving)}. "
  }

  if forecast.is_moved() or suggestion.plan.deadline <= building.today { return "" }
  if forecast.curve is none { return "With no curve yet, this goes by age alone. " }
  if not forecast.is_economic() { return "Changing it any sooner wouldn't save money. " }
  if suggestion.plan.day == building.today {
    return "The extra fan electricity already outweighs the price of a change. "
  }

  "From then on, the extra fan electricity outweighs the price of a change. "
}

fn deadline_sentence(forecast: Forecast) -> Text {
  day = words.date(forecast.own.deadline)
  verb = if forecast.own.deadline < building.today { "was" } else { "is" }
  match forecast.deadline.bound {
    :max_age => "Its last day within the maximum age {verb} {day}."
    :projected_limit => "By the curve, its last day under the pressure limit {verb} {day}."
    :measured_limit => "A reading reached the pressure limit on {day}."
  }
}

view Figures(forecast: Forecast) {
  limits = forecast.loading.filter_type.limits
  age = max(0, forecast.age_on(building.today))

  <dl class="stats">
    <div>
      <dt>"Pressure today"</dt>
      <dd>{forecast.curve.map(curve => words.projected(curve.at(age), limits)) else "–"}</dd>
      <dd>"by the curve, limit {limits.pressure} Pa"</dd>
    </div>
    <div>
      <dt>"Age"</dt>
      <dd>{words.weeks(age)}</dd>
      <dd>"of at most {words.weeks(limits.max_age())}"</dd>
    </div>
    if forecast.cycle is some(cycle) {
      <div>
        <dt>"Best life"</dt>
        <dd>{words.weeks(cycle.age)}</dd>
        <dd>"{locale.number(365.0 / F64(cycle.age), decimals: 1)} changes a year"</dd>
      </div>
      <div>
        <dt>"Yearly cost"</dt>
        <dd>{words.money(cycle.cost.total())}</dd>
        <dd>"{words.money(cycle.cost_at_limit.total())} if run to its limit"</dd>
      </div>
    }
  </dl>
}

fn basis_of(forecast: Forecast) -> Text {
  if forecast.curve != forecast.trend {
    return "The latest reading is well above the curve, so the forecast goes on from there."
  }

  enough = "{settled_points} readings over {settled_weeks} weeks"
  match forecast.basis {
    :settled => fit_of(forecast.loading)
    :early => "This is an early estimate, until there are {enough}."
    :borrowed => "This is the curve of an earlier filter of this type, until there are {enough}."
    :no_curve => "A curve needs readings from two days, with the fan running."
  }
}

fn fit_of(loading: Loading) -> Text {
  curve = loading.curve else return ""
  scatter = locale.percent(curve.scatter(loading.points))
  "Fitted to {loading.points.size} of {loading.life.readings.size} readings, with a scatter of {scatter}."
}
