import editing { Draft }
import ./change_form { SameDayReadings, TypeOptions }
import ./form_parts { Field, FormDialog, FormEnd }
import ../building
import ../rules/logbook { NewFilter }
import ../rules/readings { Day }
import ../rules/refusal { Refusal, Refusals }
import ../rules/suggestion { Suggestion }

pub data Line { key bank_id: Int, name: Text, is_ticked: Bool, filter: NewFilter }
pub data NewShutdown { day: Day, lines: List<Line> }

// Returns one for each bank of this one's handler.
fn lines_for(suggestion: Suggestion) -> List<Line> {
  forecast = suggestion.forecast
  var lines = List<Line>()
  for bank_id, bank in building.logbook.banks {
    if bank.housing.handler_id != forecast.bank.housing.handler_id { continue }
    is_taken = suggestion.shutdown?.changes.any(it => it.bank_id == bank_id) else false
    lines.push(Line {
      bank_id,
      name: bank.housing.name,
      is_ticked: is_taken or bank_id == forecast.id,
      filter: NewFilter { bank_id, type_id: bank.history.current().type_id },
    })
  }

  lines
}

// Logs changes at several banks of this one's handler. The lines are set when it opens, since
// another tab's work can move a shutdown, and mustn't tick or untick a bank here.
pub view ShutdownForm(suggestion: Suggestion, on.close) {
  var title = "Shutdown of {suggestion.forecast.handler?.name else ""}"
  var lines = lines_for(suggestion)
  var draft = Draft<NewShutdown>.blank()
    .preset((edit new) => new.set(NewShutdown { day: building.today, lines: @lines }))
  var refusal: Refusal? = none
  var by_bank: List<(Int, Refusal)> = []

  fn save(entered: NewShutdown) {
    today = building.today
    filters = entered.lines.filter(it => it.is_ticked).map(it => it.filter)
    @refusal = none
    @by_bank = []
    building.change("Shutdown saved", logbook => logbook.log_shutdown(entered.day, filters, today))
    on.close()
  }

  <FormDialog title={@title} on.close={on.close()}>
    <form
      edits={edit @draft}
      key="new"
      on.submit={save(form) catch e {
        match e {
          Refusal(why) => @refusal = why
          Refusals(all) => @by_bank = all.by_bank
        }
      }}
    >
      <Field label="Day"><input type="date" value={edit @draft.day}/></Field>
      for at, line in @lines {
        <BankFields
          bank_id={line.bank_id}
          name={line.name}
          day={@draft.day.value()}
          line={edit @draft.lines[at]}
        />
      }
      for line in @lines {
        (_, why) = @by_bank.first_where(it => it.0 == line.bank_id) else continue
        <p class="alert danger" role="alert">"{line.name}: {why.message}"</p>
      }
      <FormEnd refusal={@refusal} on.cancel={on.close()}/>
    </form>
  </FormDialog>
}

view BankFields(bank_id: Int, name: Str, day: Day?, edit line: Draft<Line>) {
  <fieldset class="bank-fields" aria-label={name}>
    <label><input type="checkbox" checked={edit @line.is_ticked}/>{name}</label>
    if @line.is_ticked.value() == true and building.logbook.banks.get(bank_id) is some(bank) {
      <select aria-label="Filter type at {name}" value={edit @line.filter.type_id}>
        <TypeOptions/>
      </select>
      keeps = @line.filter.is_after_readings.value() == true
      <SameDayReadings
        history={bank.history}
        day={day}
        is_after_readings={keeps}
        on.change={@line.filter.is_after_readings.set(value)}
      />
    }
  </fieldset>
}
