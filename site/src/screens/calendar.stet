// The year's changes, as a picture and month by month.
import browser
import icons { Icon }
import locale
import ../app { Frame }
import ../building
import ../charts/timeline { Timeline }
import ../rules/calendar { Month, months_ahead }
import ../rules/exports { changes_ics }
import ../words

view Calendar() at "/calendar" in Frame {
  live months = months_ahead(building.forecasts, building.today)

  <title>"Change calendar"</title>
  <header>
    <hgroup>
      <h1>"Change calendar"</h1>
      <p>
        "{@months.sum(it => it.changes.size).with_noun("change", "changes")} in twelve months, "
        "for {words.money(@months.sum(it => it.price()))} in filters and labor."
      </p>
    </hgroup>
    if not building.forecasts.is_empty() {
      <button class="ghost" on.click={Window.print()}><Icon name={icons.printer}/>"Print"</button>
      <button on.click={download_events()}>
        <Icon name={icons.calendar_plus}/>"Download as .ics"
      </button>
    }
  </header>
  if building.forecasts.is_empty() {
    <div class="empty"><p>"Add a bank, and its changes show here."</p></div>
  } else {
    <Timeline forecasts={building.forecasts} months={@months}/>
    <div class="months">
      for index, month in @months key index { <MonthCard month={month}/> }
    </div>
  }
}

fn download_events() {
  Files.download(File([changes_ics(building.forecasts, building.today)], "filter-changes.ics"))
}

view MonthCard(month: Month) {
  <article class="card month">
    <div class="spread">
      <h2>{locale.date(month.month.first_day(), :month_and_year)}</h2>
      if not month.changes.is_empty() {
        <span class="price muted">{words.money(month.price())}</span>
      }
    </div>
    if month.changes.is_empty() { <small class="muted">"No changes"</small> }
    for index, change in month.changes key index {
      forecast = building.forecast_for(change.bank_id) else continue
      housing = forecast.bank.housing
      <a
        href="/banks/{change.bank_id}"
        data-urgency={if change.is_first { forecast.urgency(building.today) }}
      >
        <span class="spread">
          <span>"{housing.name} "</span><small class="when">{words.when(change, forecast)}</small>
        </span>
        if change.is_first {
          <small>" {housing.cells} × {forecast.loading.filter_type.name}"</small>
        }
      </a>
    }
  </article>
}
