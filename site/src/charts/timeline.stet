// A row for each bank, with its changes along the coming year.
import locale
import time { Date }
import ../building
import ../rules/calendar { Month }
import ../rules/changes { Change }
import ../rules/dates { sunday_of }
import ../rules/suggestion { Suggestion }
import ../words

// Returns a percentage of the width. Each month has a twelfth of it. `part` is how far through the
// day.
fn position_of(day: Date, part: F64 = 0.5) -> F64 {
  months = building.today.year_month().months_until(day.year_month())
  share = (F64(day.day - 1) + part) / F64(time.days_in_month(day.year, day.month))
  ((F64(months) + share) * 100.0 / 12.0).clamp(0.0, 100.0).round_to(2)
}

// A closed week's place along the year, in percent.
data Band { key monday: Date, start: F64, width: F64 }

// A week that's outside the twelve months has no width, and is left out.
fn closed_bands() -> List<Band> {
  bands = building.logbook.closed_weeks.map(monday => {
    (start, end) = (position_of(monday, part: 0.0), position_of(sunday_of(monday), part: 1.0))
    Band { monday, start, width: (end - start).round_to(2) }
  })

  bands.filter(it => it.width > 0.0)
}

pub view Timeline(suggestions: [Suggestion], months: [Month]) {
  live bands = closed_bands()

  changes = months.flat_map(it => it.changes())

  <div class="timeline">
    <div class="month-names" aria-hidden="true">
      for index, entry in months key index {
        <span>{locale.month_name(entry.month.month, short: true)}</span>
      }
    </div>
    for suggestion in suggestions key suggestion.forecast.id {
      forecast = suggestion.forecast
      <a href="/banks/{forecast.id}">{forecast.bank.housing.name}</a>
      <Track
        suggestion={suggestion}
        changes={changes.filter(it => it.bank_id == forecast.id)}
        bands={@bands}
      />
    }
  </div>
  <ul class="legend">
    <li class="key-first">"Suggested change"</li>
    <li class="key-leeway">"Time left until its limit"</li>
    <li class="key-next">"Later change, at the same pace"</li>
    if not @bands.is_empty() { <li class="key-closed">"Closed week"</li> }
  </ul>
}

// The list of months says the same in words, so screen readers are spared this.
view Track(suggestion: Suggestion, changes: [Change], bands: [Band]) {
  start = position_of(suggestion.plan.day)
  end = position_of(suggestion.plan.deadline)

  <div class="track" data-urgency={suggestion.urgency(building.today)} aria-hidden="true">
    for band in bands {
      <span
        class="closed"
        style.left="{band.start}%"
        style.width="{band.width}%"
        data-tip="Closed {words.week_from(band.monday)}"
      ></span>
    }
    <span class="past" style.width="{position_of(building.today)}%"></span>
    <span
      class="leeway"
      style.left="{start}%"
      style.width="{(end - start).round_to(2)}%"
      data-tip="Its limit comes on {words.date(suggestion.plan.deadline)}"
    ></span>
    for index, change in changes key index {
      <span
        class="change"
        class.first={change.is_first}
        style.left="{position_of(change.day)}%"
        data-tip={words.when(change, suggestion)}
      ></span>
    }
  </div>
}
