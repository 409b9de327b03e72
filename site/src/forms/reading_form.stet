import editing { Draft }
import ./form_parts { DeleteButton, Field, FormDialog, FormEnd, refuse_future }
import ../building
import ../rules/history { Choice }
import ../rules/logbook { Bank }
import ../rules/readings { Reading }
import ../rules/refusal { Refusal }

// Adds a reading to a bank, or corrects one that's `saved`.
pub view ReadingForm(bank_id: Int, bank: Bank, saved: Choice? = none, on.close) {
  // allow(unchecked-edit): The history refuses to correct what another tab has since changed.
  var draft =
    Draft.of(saved?.reading).preset((edit new) => if saved is none { new.day.set(building.today) })
  var refusal: Refusal? = none

  fn save(entered: Reading) {
    refuse_future(entered.day)
    is_before_change = entered.is_before_change and bank.history.is_change_day(entered.day)
    save_reading(bank_id, saved, Reading { ..entered, is_before_change })
    on.close()
  }

  fn delete(chosen: Choice) {
    delete_reading(bank_id, chosen)
    on.close()
  }

  <FormDialog title="Reading of {bank.housing.name}" on.close={on.close()}>
    <form
      edits={edit @draft}
      key={bank_id}
      on.submit={save(form) catch Refusal(why) { @refusal = why }}
    >
      <div class="pair">
        <Field label="Pressure drop (Pa)">
          <input inputmode="decimal" autofocus value={edit @draft.pressure}/>
        </Field>
        <Field label="Airflow (m³/h)" hint="0 if the fan is stopped">
          <input inputmode="numeric" value={edit @draft.flow}/>
        </Field>
      </div>
      <Field label="Day"><input type="date" value={edit @draft.day}/></Field>
      if @draft.day.value() is some(day) and bank.history.is_change_day(day) {
        <label>
          <input type="checkbox" checked={edit @draft.is_before_change}/>
          "Taken before that day's change"
        </label>
      }
      <Field label="Note"><input value={edit @draft.note}/></Field>
      <label>
        <input type="checkbox" checked={edit @draft.is_set_aside}/>
        "Set it aside, as not to be trusted"
      </label>
      <FormEnd refusal={@refusal} on.cancel={on.close()}>
        if saved is some(chosen) {
          <DeleteButton on.click={delete(chosen) catch why { @refusal = why }}/>
        }
      </FormEnd>
    </form>
  </FormDialog>
}

fn save_reading(bank_id: Int, saved: Choice?, reading: Reading) {
  building.change_history("Reading saved", bank_id, history => match saved {
    some(wrong) => history.correct_reading(wrong, reading)
    none => history.add_reading(reading)
  })
}

fn delete_reading(bank_id: Int, chosen: Choice) {
  building.change_history("Reading deleted", bank_id, history => history.remove_reading(chosen))
}
