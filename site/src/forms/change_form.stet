import editing { Draft }
import ./form_parts { DeleteButton, Field, FormDialog, FormEnd, refuse_future }
import ../building
import ../rules/history { Filter, History }
import ../rules/logbook { Bank }
import ../rules/readings { Day }
import ../rules/refusal { Refusal }

// Logs that a bank has had a new filter, or corrects a change that's `saved`.
pub view ChangeForm(bank_id: Int, bank: Bank, saved: Filter? = none, on.close) {
  // allow(unchecked-edit): The history refuses to correct what another tab has since changed.
  var draft = Draft.of(saved else Filter { ..bank.history.current(), fitted: building.today })
  var is_after_readings = true
  var refusal: Refusal? = none

  fn save(filter: Filter) {
    refuse_future(filter.fitted)
    save_change(bank_id, saved, filter, @is_after_readings)
    on.close()
  }

  fn delete(filter: Filter) {
    delete_change(bank_id, filter)
    on.close()
  }

  <FormDialog title="Filter change at {bank.housing.name}" on.close={on.close()}>
    <form
      edits={edit @draft}
      key={bank_id}
      on.submit={save(form) catch Refusal(why) { @refusal = why }}
    >
      <FilterFields filter={edit @draft}/>
      <SameDayReadings
        history={bank.history}
        day={@draft.fitted.value()}
        saved={saved}
        is_after_readings={@is_after_readings}
        on.change={@is_after_readings = value}
      />
      <FormEnd refusal={@refusal} on.cancel={on.close()}>
        if saved is some(filter) {
          <DeleteButton on.click={delete(filter) catch why { @refusal = why }}/>
        }
      </FormEnd>
    </form>
  </FormDialog>
}

// Only the engineer knows which filter the readings of a change's day were taken across.
pub view SameDayReadings(
  history: History,
  day: Day?,
  saved: Filter? = none,
  is_after_readings: Bool,
  on.change: Bool,
) {
  readings = history.readings.filter(reading => {
    day == reading.day
      and saved?.fitted != reading.day
      and history.filters.any(it => it.fitted < reading.day and saved != it)
  })

  if not readings.is_empty() {
    pressures = readings.map(it => "{it.pressure} Pa").join(" and ")
    <label>
      <input type="checkbox" checked={is_after_readings} on.change={on.change(checked)}/>
      "The old filter keeps that day's {pressures}"
    </label>
  }
}

pub view FilterFields(edit filter: Draft<Filter>) {
  <div class="pair">
    <Field label="Filter type"><select value={edit @filter.type_id}><TypeOptions/></select></Field>
    <Field label="Fitted on"><input type="date" value={edit @filter.fitted}/></Field>
  </div>
}

pub view TypeOptions() {
  for id, filter_type in building.logbook.types key id {
    <option value="{id}">{filter_type.name}</option>
  }
}

fn save_change(bank_id: Int, saved: Filter?, filter: Filter, is_after_readings: Bool) {
  building.change_history("Change saved", bank_id, history => match saved {
    some(wrong) => history.correct_filter(wrong, filter, is_after_readings: is_after_readings)
    none => history.fit(filter, is_after_readings: is_after_readings)
  })
}

fn delete_change(bank_id: Int, filter: Filter) {
  building.change_history("Change deleted", bank_id, history => history.remove_filter(filter))
}
