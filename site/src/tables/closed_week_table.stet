import fields
import extra/data_table { actions_column, column }
import ../building
import ../rules/readings { Day }
import ../words

pub data Row { monday: Day }
pub Row is fields.Fields

const columns = [column("monday", "Week"), actions_column("Reopen", width: 96)]

fn reopen(monday: Day) {
  building.change("Week reopened", logbook => logbook.reopen_week(monday))
}

pub view ClosedWeekTable() {
  live rows = building.logbook.closed_weeks.map(monday => Row { monday }).sorted_by(it => it.monday)
  live table = data_table.table(@rows, row => "{row.monday}", columns)

  <data_table.Table table={@table} label="Closed weeks" empty="No week is closed." cards={false}>
    view cell(row, field) {
      week = words.week_from(row.monday)
      match field {
        "actions" => <button
          class="ghost small"
          aria-label="Reopen {week}"
          on.click={reopen(row.monday)}
        >
          "Reopen"
        </button>
        else => "{week}"
      }
    }
  </data_table.Table>
  if @table.page_count > 1 { <data_table.Footer table={@table}/> }
}
