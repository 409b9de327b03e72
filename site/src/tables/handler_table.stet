import fields
import locale
import extra/data_table { actions_column, column }
import ./edit_button { EditButton }
import ../building
import ../forms/handler_form { HandlerForm }
import ../rules/plant { Handler }

pub data Row { id: Int, details: Handler, banks: Text }
pub Row is fields.Fields

const columns = [
  column("details.name", "Handler"),
  column("details.shutdown_cost", "Cost of a shutdown"),
  column("banks", "Its banks"),
  actions_column("Edit"),
]

fn row_of(id: Int, details: Handler) -> Row {
  housings = building.logbook.banks.map((_, bank) => bank.housing)
  Row {
    id,
    details,
    banks: housings.filter(it => it.handler_id == id).map(it => it.name).join(", "),
  }
}

pub view HandlerTable() {
  var editing: Int? = none
  live rows = building.logbook.handlers.map((id, details) => row_of(id, details))
  live table = data_table.table(@rows, row => "{row.id}", columns)

  <data_table.Table
    table={@table}
    label="Air handlers"
    empty="Add a handler to plan its banks' changes together."
  >
    view cell(row, field) {
      match field {
        "details.shutdown_cost" => "{locale.money(F64(row.details.shutdown_cost), building.logbook.tariff.currency.code)}"
        "banks" if row.banks.is_empty() => <span class="muted">"None yet"</span>
        "actions" => <EditButton what={row.details.name} on.click={@editing = row.id}/>
        else => "{@table.cell_text(row, field)}"
      }
    }
  </data_table.Table>
  if @table.page_count > 1 { <data_table.Footer table={@table}/> }
  if @editing is some(id) { <HandlerForm id={id} on.close={@editing = none}/> }
}
