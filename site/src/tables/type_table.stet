import fields
import locale
import extra/data_table { actions_column, column }
import ./edit_button { EditButton }
import ../building
import ../forms/type_form { TypeForm }
import ../rules/plant { FilterType }

pub data Row { id: Int, details: FilterType }
pub Row is fields.Fields

const columns = [
  column("details.name", "Type"),
  column("details.grade", "Grade"),
  column("details.cell_price", "Price of a cell"),
  column("details.limits.pressure", "Pressure limit"),
  column("details.limits.weeks", "Maximum age"),
  column("details.exponent", "Exponent"),
  actions_column("Edit"),
]

pub view TypeTable() {
  var editing: Int? = none
  live rows = building.logbook.types.map((id, details) => Row { id, details })
  live table = data_table.table(@rows, row => "{row.id}", columns)

  <data_table.Table table={@table} label="Filter types" empty="There are no filter types yet.">
    view cell(row, field) {
      details = row.details
      match field {
        "details.grade" => "{details.grade.label}"
        "details.cell_price" => "{locale.money(F64(details.cell_price), building.logbook.tariff.currency.code)}"
        "details.limits.pressure" => "{details.limits.pressure} Pa"
        "details.limits.weeks" => "{details.limits.weeks.with_noun("week", "weeks")}"
        "actions" => <EditButton what={details.name} on.click={@editing = row.id}/>
        else => "{@table.cell_text(row, field)}"
      }
    }
  </data_table.Table>
  if @table.page_count > 1 { <data_table.Footer table={@table}/> }
  if @editing is some(id) { <TypeForm id={id} on.close={@editing = none}/> }
}
