// The year's changes, as a picture and month by month.
import browser
import icons { Icon }
import locale
import ../app { Frame }
import ../building
import ../charts/timeline { Timeline }
import ../rules/calendar { Month, months_ahead }
import ../rules/changes { Change }
import ../rules/exports { changes_ics }
import ../rules/shutdowns { Shutdown }
import ../words

view Calendar() at "/calendar" in Frame {
  live months = months_ahead(building.suggestions, building.logbook.closed_weeks, building.today)
  live has_shutdowns = @months.any(month => month.entries.any(it => it is :shutdown(_)))
  live spent_on = if @has_shutdowns { "filters, labor and shutdowns" } else { "filters and labor" }

  <title>"Change calendar"</title>
  <header>
    <hgroup>
      <h1>"Change calendar"</h1>
      <p>
        "{@months.sum(it => it.changes().size).with_noun("change", "changes")} in twelve months, "
        "for {words.money(@months.sum(it => it.price()))} in {@spent_on}."
      </p>
    </hgroup>
    if not building.suggestions.is_empty() {
      <button class="ghost" on.click={Window.print()}><Icon name={icons.printer}/>"Print"</button>
      <button on.click={download_events()}>
        <Icon name={icons.calendar_plus}/>"Download as .ics"
      </button>
    }
  </header>
  if building.suggestions.is_empty() {
    <div class="empty"><p>"Add a bank, and its changes show here."</p></div>
  } else {
    <Timeline suggestions={building.suggestions} months={@months}/>
    <div class="months">
      for index, month in @months key index { <MonthCard month={month}/> }
    </div>
  }
}

fn download_events() {
  Files.download(File([changes_ics(building.suggestions, building.today)], "filter-changes.ics"))
}

view MonthCard(month: Month) {
  <article class="card month">
    <div class="spread">
      <h2>{locale.date(month.month.first_day(), :month_and_year)}</h2>
      if not month.entries.is_empty() {
        <span class="price muted">{words.money(month.price())}</span>
      }
    </div>
    if month.entries.is_empty() { <small class="muted">"No changes"</small> }
    for index, entry in month.entries key index {
      match entry {
        :alone(change) => <ChangeLink change={change}/>
        :shutdown(shutdown) => <ShutdownEntry shutdown={shutdown}/>
      }
    }
  </article>
}

view ShutdownEntry(shutdown: Shutdown) {
  <div class="shutdown">
    <p class="spread">
      <strong>"{shutdown.handler.name} shutdown "</strong>
      <small class="when">{words.when_shut_down(shutdown)}</small>
    </p>
    for change in shutdown.changes key change.bank_id {
      <ChangeLink change={change} is_in_shutdown={true}/>
    }
  </div>
}

// A shutdown gives the date for all its banks, so there only an overdue one adds its own.
view ChangeLink(change: Change, is_in_shutdown: Bool = false) {
  suggestion = building.suggestion_for(change.bank_id) else return
  forecast = suggestion.forecast
  housing = forecast.bank.housing
  urgency = if change.is_first { some(suggestion.urgency(building.today)) } else { none }

  <a href="/banks/{change.bank_id}" data-urgency={urgency}>
    <span class="spread">
      <span>"{housing.name} "</span>
      if not is_in_shutdown or urgency == :overdue {
        <small class="when">{words.when(change, suggestion)}</small>
      }
    </span>
    if change.is_first {
      <small>" {housing.cells} × {forecast.loading.filter_type.name}"</small>
    }
  </a>
}
