// All of a bank's readings, each with the filter that it belongs to.
import fields
import locale
import extra/data_table { Query, actions_column, column }
import ./edit_button { EditButton }
import ../building
import ../forms/reading_form { ReadingForm }
import ../rules/history { Choice }
import ../rules/loading { loadings_of }
import ../rules/logbook { Bank }
import ../rules/readings { Assessment, Reading, Standing }
import ../words

// A row is the reading `at` that place in the `life` of one of the bank's filters.
pub data Row {
  life: Size,
  at: Size,
  reading: Reading,
  converted: F64?,
  standing: Standing,
  filter: Text,
}

pub Row is fields.Fields

const columns = [
  column("reading.day", "Day"),
  column("reading.pressure", "As read (Pa)"),
  column("reading.flow", "Airflow"),
  column("converted", "At common flow"),
  column("filter", "Filter", sortable: false),
  column("reading.note", "Note", sortable: false, cell_class: "wrap"),
  actions_column("Edit"),
]

// The newest comes first.
fn rows_of(bank: Bank) -> List<Row> {
  var rows = List<Row>()
  for life, loading in loadings_of(building.logbook, bank) {
    filter = "{loading.filter_type.name} of {words.date(loading.life.filter.fitted)}"
    for at, assessment in loading.assessments {
      Assessment { reading, standing, converted } = assessment
      rows.push(Row { life, at, reading, converted, standing, filter })
    }
  }

  rows.reversed()
}

pub view ReadingTable(bank_id: Int, bank: Bank) {
  var editing: Choice? = none
  var query = Query { page_size: 10 }
  live table = data_table.table(
    rows_of(bank),
    row => "{row.life}-{row.at}",
    columns,
    @query,
    on.query: @query = value,
  )

  <data_table.Table table={@table} label="Readings" empty="There are no readings yet.">
    view cell(row, field) {
      match field {
        "reading.day" => "{locale.date(row.reading.day)}"
        "reading.flow" => "{words.flow(row.reading.flow)}"
        "converted" => if row.converted is some(pressure) {
          <strong>{words.pascals(pressure)}</strong>
        } else {
          <span class="badge warning">{row.standing.label}</span>
        }
        "actions" => <EditButton
          what="the reading of {words.date(row.reading.day)}"
          on.click={@editing = bank.history.choose(row.life, row.at)}
        />
        else => "{@table.cell_text(row, field)}"
      }
    }
  </data_table.Table>
  <data_table.Footer table={@table}/>
  if @editing is some(chosen) {
    <ReadingForm bank_id={bank_id} bank={bank} saved={chosen} on.close={@editing = none}/>
  }
}
