// The sheet on which a round's readings are entered, with a line for each bank.
import fields
import router
import extra/data_table { column }
import ../app { Frame }
import ../building
import ../rules/forecast { Forecast }
import ../rules/loading { loadings_of }
import ../rules/readings { Standing }
import ../rules/round { Entry, Line, Remark, Side, judge }
import ../sheet
import ../words

pub data Row { id: Int, name: Text }
pub Row is fields.Fields

const columns = [
  column("name", "Bank"),
  column("pressure", "Pressure drop", width: 150, has_data: false),
  column("flow", "Airflow", width: 180, has_data: false),
  column("stopped", "Fan stopped", width: 120, has_data: false),
  column("check", "At common flow", width: 270, has_data: false),
]

fn line_for(forecast: Forecast) -> Line {
  day = sheet.date.in_log() else return :blank
  sheet.entry_for(forecast.id).line(day, forecast.bank.history)
}

view Round() at "/round" in Frame {
  live rows = building.logbook.banks.map((id, bank) => Row { id, name: bank.housing.name })
  live table = data_table.table(@rows, row => "{row.id}", columns)

  <title>"Round"</title>
  <header>
    <hgroup>
      <h1>"Round"</h1><p>"Enter what each gauge shows, and leave blank any bank that you skip."</p>
    </hgroup>
    <DayField/>
  </header>
  <data_table.Table table={@table} label="Round" empty="Add a bank, and it gets a line here.">
    view cell(row, field) {
      if building.suggestion_for(row.id) is some(suggestion) {
        <Cell forecast={suggestion.forecast} field={field}/>
      }
    }
  </data_table.Table>
  if @table.page_count > 1 { <data_table.Footer table={@table}/> }
  <SaveBar/>
}

// Only a field that's tied to a var tells of a date that isn't whole, and only one in a form keeps
// such a date once the focus has left.
view DayField() {
  var typed = sheet.date.in_field()

  // The field has to show the day that the round would be saved under. If a blank sheet forgets a
  // day as soon as it's typed, as when another tab saves, this task sees no change in the sheet's
  // date. So it restarts on `typed` too. Setting that to what it already has restarts nothing.
  task follow_the_sheet {
    restart on sheet.date.in_field(), @typed

    @typed = sheet.date.in_field()
  }

  <form>
    <input
      type="date"
      aria-label="Day of the round"
      value={edit @typed}
      on.input={sheet.type_date(@typed)}
    />
  </form>
}

view Cell(forecast: Forecast, field: Str) {
  (id, name) = (forecast.id, forecast.bank.housing.name)
  entry = sheet.entry_for(id)

  match field {
    "pressure" => <span class="input">
      <input
        inputmode="decimal"
        aria-label="Pressure drop at {name}"
        value={entry.pressure}
        on.input={sheet.enter(id, Entry { ..entry, pressure: value })}
      />
      <span>"Pa"</span>
    </span>
    "flow" => <span class="input">
      <input
        inputmode="numeric"
        aria-label="Airflow at {name}"
        disabled={entry.is_stopped}
        value={entry.flow}
        on.input={sheet.enter(id, Entry { ..entry, flow: value })}
      />
      <span>"m³/h"</span>
    </span>
    "stopped" => <input
      type="checkbox"
      aria-label="Fan stopped at {name}"
      checked={entry.is_stopped}
      on.change={sheet.enter(id, Entry { ..entry, is_stopped: checked })}
    />
    "check" => <Check forecast={forecast}/>
    else => {
      last_read = forecast.bank.history.readings.map(it => it.day).max()
      <strong>{name}</strong>
      if last_read is some(day) { <small class="muted">" last read {words.date(day)}"</small> }
      if sheet.date.in_log() is some(day) and forecast.bank.history.is_change_day(day) {
        <WhichFilter id={id} name={name} entry={entry}/>
      }
    }
  }
}

view WhichFilter(id: Int, name: Str, entry: Entry) {
  is_moot = entry.has_no_air()

  <fieldset class="which-filter" aria-label="Filter read at {name}">
    for side in Side.all {
      <label>
        <input
          type="radio"
          name="side-{id}"
          disabled={is_moot}
          checked={entry.side == side and not is_moot}
          on.change={sheet.enter(id, Entry { ..entry, side })}
        />
        {side.label}
      </label>
    }
  </fieldset>
}

view Check(forecast: Forecast) {
  // These are only worked out if a line is for an earlier filter, and then last while it's typed.
  live loadings = loadings_of(building.logbook, forecast.bank)

  match line_for(forecast) {
    :blank => <span class="muted">"–"</span>
    :invalid(problem) => <span class="warning">{problem.message}</span>
    :ready(reading) => match judge(reading, forecast, index => @loadings[index]) {
      :earlier_filter(false) => "Goes to an earlier filter"
      :earlier_filter(true) => {
        <SuddenDrop/>
        " for an earlier filter"
      }
      :sudden_drop(is_at_limit) => {
        <SuddenDrop/>
        if is_at_limit {
          " " <span class="badge danger">{Remark.at_limit.label}</span>
        }
      }
      :blocked => <span class="badge danger">"At the limit, with little air"</span>
      :left_out(standing) => "{standing.label}, so not in the curve"
      :converted(pressure, remark) => {
        <strong>"{words.pascals(pressure)} "</strong>
        <span class="badge {remark.tone}">{remark.label}</span>
      }
    }
  }
}

view SuddenDrop() {
  <span class="badge warning">{Standing.sudden_drop.label}</span>
}

view SaveBar() {
  live lines = building.suggestions.map(it => (it.forecast.id, line_for(it.forecast)))
  live ready = @lines.filter_map(((id, line)) => if line is :ready(reading) {
    some((id, reading))
  } else {
    none
  })

  live holdup = why_held_up()

  <div class="row">
    <button
      class="primary"
      disabled={@ready.is_empty() or @holdup is not none}
      on.click={
        sheet.log(@ready)
        router.push("/")
      }
    >
      "Save the round"
    </button>
    <span class="progress muted" role="status">
      {@holdup else "{@ready.size} of {@lines.size} read"}
    </span>
  </div>
}

fn why_held_up() -> Text? {
  if sheet.date.is_unfinished { return "The round's date isn't a whole, real day." }
  if sheet.date.in_log() is not some(day) or day > building.today {
    return "Choose a day from 1990 to today."
  }

  unfinished = try building.suggestions.first_where(it => line_for(it.forecast) is :invalid(_))
  "Finish or clear the line for {unfinished.forecast.bank.housing.name}."
}
