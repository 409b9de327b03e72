// A row for each bank, with its changes along the coming year.
import locale
import time { Date }
import ../building
import ../rules/calendar { Month }
import ../rules/forecast { Forecast }
import ../rules/plan { Change }
import ../words

// Returns a percentage of the width. Each month has a twelfth of it.
fn position_of(day: Date) -> F64 {
  months = building.today.year_month().months_until(day.year_month())
  share = (F64(day.day) - 0.5) / F64(time.days_in_month(day.year, day.month))
  ((F64(months) + share) * 100.0 / 12.0).clamp(0.0, 100.0).round_to(2)
}

pub view Timeline(forecasts: [Forecast], months: [Month]) {
  changes = months.flat_map(it => it.changes())

  <div class="timeline">
    <div class="month-names" aria-hidden="true">
      for index, entry in months key index {
        <span>{locale.month_name(entry.month.month, short: true)}</span>
      }
    </div>
    for forecast in forecasts {
      <a href="/banks/{forecast.id}">{forecast.bank.housing.name}</a>
      <Track forecast={forecast} changes={changes.filter(it => it.bank_id == forecast.id)}/>
    }
  </div>
  <ul class="legend">
    <li class="key-first">"Suggested change"</li>
    <li class="key-leeway">"Time left until its limit"</li>
    <li class="key-next">"Later change, at the same pace"</li>
  </ul>
}

// The list of months says the same in words, so screen readers are spared this.
view Track(forecast: Forecast, changes: [Change]) {
  start = position_of(forecast.plan.day)
  end = position_of(forecast.plan.deadline)

  <div class="track" data-urgency={forecast.urgency(building.today)} aria-hidden="true">
    <span class="past" style.width="{position_of(building.today)}%"></span>
    <span
      class="leeway"
      style.left="{start}%"
      style.width="{(end - start).round_to(2)}%"
      data-tip="Its limit comes on {words.date(forecast.plan.deadline)}"
    ></span>
    for index, change in changes key index {
      <span
        class="change"
        class.first={change.is_first}
        style.left="{position_of(change.day)}%"
        data-tip={words.when(change, forecast)}
      ></span>
    }
  </div>
}
