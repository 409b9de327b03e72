// The filters that a bank has had, with the curve of each that has been removed.
import fields
import locale
import time
import extra/data_table { actions_column, column }
import widgets/dialog
import ./edit_button { EditButton }
import ../building
import ../charts/pressure_chart { PastChart }
import ../forms/change_form { ChangeForm }
import ../rules/history { Filter }
import ../rules/loading { Loading, loadings_of }
import ../rules/logbook { Bank }
import ../words

pub data Row {
  filter: Filter,
  name: Text,
  is_removed: Bool,
  age: Int,
  readings: Int,
  last_pressure: F64?,
}

pub Row is fields.Fields

const columns = [
  column("filter.fitted", "Fitted"),
  column("name", "Type"),
  column("age", "In service"),
  column("readings", "Readings"),
  column("last_pressure", "Last at common flow"),
  column("curve", "Curve", has_data: false),
  actions_column("Edit"),
]

fn row_of(loading: Loading) -> Row {
  life = loading.life
  Row {
    filter: life.filter,
    name: loading.filter_type.name,
    is_removed: life.removed is not none,
    age: time.days_between(life.filter.fitted, life.removed else building.today),
    readings: life.readings.size,
    last_pressure: loading.points.last()?.pressure,
  }
}

pub view FilterTable(bank_id: Int, bank: Bank) {
  var editing: Filter? = none
  var showing: Filter? = none
  live loadings = loadings_of(building.logbook, bank).reversed()
  live table =
    data_table.table(@loadings.map(it => row_of(it)), row => "{row.filter.fitted}", columns)

  <data_table.Table table={@table} label="Filters">
    view cell(row, field) {
      fitted = words.date(row.filter.fitted)
      match field {
        "filter.fitted" => "{locale.date(row.filter.fitted)}"
        "age" => "{words.weeks(row.age)}"
        "last_pressure" => if row.last_pressure is some(pressure) { "{words.pascals(pressure)}" }
        "curve" if row.is_removed => <button
          class="link"
          aria-label="Show the curve from {fitted}"
          on.click={@showing = row.filter}
        >
          "Show"
        </button>
        "curve" => <span class="muted">"Above"</span>
        "actions" => <EditButton what="the change of {fitted}" on.click={@editing = row.filter}/>
        else => "{@table.cell_text(row, field)}"
      }
    }
  </data_table.Table>
  if @table.page_count > 1 { <data_table.Footer table={@table}/> }
  if @editing is some(filter) {
    <ChangeForm bank_id={bank_id} bank={bank} saved={filter} on.close={@editing = none}/>
  }
  if @loadings.first_where(it => @showing == it.life.filter) is some(loading) {
    <PastCurve loading={loading} on.close={@showing = none}/>
  }
}

view PastCurve(loading: Loading, on.close) {
  title = "{loading.filter_type.name}, fitted {words.date(loading.life.filter.fitted)}"

  <dialog.Dialog class="roomy" aria-label={title} on.close={on.close()}>
    <h2>{title}</h2>
    <PastChart loading={loading} age={row_of(loading).age}/>
    <footer><button type="button" on.click={on.close()}>"Close"</button></footer>
  </dialog.Dialog>
}
