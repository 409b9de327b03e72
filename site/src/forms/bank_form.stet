import calls { Edit }
import editing { Draft }
import form_state
import router
import widgets/dialog
import ./change_form { FilterFields }
import ./form_parts { DeleteButton, Field, FormDialog, FormEnd, refuse_future }
import ./type_form { TypeForm }
import ../building
import ../rules/history { Filter }
import ../rules/plant { Housing }
import ../rules/refusal { Refusal }

// A bank needs a filter, so this first asks for a filter type if there's none.
pub view AddBank(on.close) {
  if building.logbook.types.keys().first() is some(type_id) {
    <NewBankForm type_id={type_id} on.close={on.close()}/>
  } else {
    <TypeForm on.close={if building.logbook.types.size == 0 { on.close() }}/>
  }
}

pub data NewBank { housing: Housing, first: Filter }

view NewBankForm(type_id: Int, on.close) {
  var draft = Draft<NewBank>.blank()
    .preset((edit new) => new.first.set(Filter { fitted: building.today, type_id }))
  var refusal: Refusal? = none

  fn save(bank: NewBank) {
    refuse_future(bank.first.fitted)
    building.change(
      "Bank added",
      logbook => _ = logbook.add_bank(trimmed(bank.housing), bank.first),
    )
    on.close()
  }

  <FormDialog title="New bank" on.close={on.close()}>
    <form
      edits={edit @draft}
      key="new"
      on.submit={save(form) catch Refusal(why) { @refusal = why }}
    >
      <HousingFields housing={edit @draft.housing}/>
      <FilterFields filter={edit @draft.first}/>
      <FormEnd refusal={@refusal} on.cancel={on.close()}/>
    </form>
  </FormDialog>
}

pub view EditBankForm(id: Int, saved: Housing, on.close) {
  var draft = Draft.of(saved)
  var refusal: Refusal? = none

  fn save(bank_id: Int, edited: Edit<Housing>) {
    housing = form_state.typed(edited)
    building.change("Bank saved", logbook => logbook.edit_housing(bank_id, trimmed(housing)))
    on.close()
  }

  <FormDialog title="Edit bank" on.close={on.close()}>
    <form
      edits={edit @draft}
      key={id}
      on.submit={save(id, form) catch Refusal(why) { @refusal = why }}
    >
      <HousingFields housing={edit @draft}/>
      <FormEnd refusal={@refusal} on.cancel={on.close()}>
        <DeleteButton on.click={delete_bank(id, saved.name)}/>
      </FormEnd>
    </form>
  </FormDialog>
}

action delete_bank(id: Int, name: Text) {
  skip if running

  detail = "All its readings and changes go with it."
  if await dialog.confirm(
    "Delete {name}?",
    detail: detail,
    accept: "Delete the bank",
    is_destructive: true,
  ) {
    building.change("{name} deleted", logbook => logbook.remove_bank(id))
    router.replace("/")
  }
}

fn trimmed(housing: Housing) -> Housing { Housing { ..housing, name: housing.name.trim() } }

view HousingFields(edit housing: Draft<Housing>) {
  <div class="pair">
    <Field label="Name"><input value={edit @housing.name}/></Field>
    <Field label="Serves"><input value={edit @housing.serves}/></Field>
    <Field label="Common flow (m³/h)" hint="The bank's usual airflow">
      <input inputmode="numeric" value={edit @housing.common_flow}/>
    </Field>
    <Field label="Filter cells"><input inputmode="numeric" value={edit @housing.cells}/></Field>
    <Field label="Running hours a week">
      <input inputmode="numeric" value={edit @housing.weekly_hours}/>
    </Field>
    <Field label="Fan efficiency (%)">
      <input inputmode="numeric" value={edit @housing.fan_efficiency}/>
    </Field>
  </div>
  <Field label="Labor and disposal for a change ({building.logbook.tariff.currency.code})">
    <input inputmode="decimal" value={edit @housing.labor}/>
  </Field>
  <Field label="Air handler" hint="Its banks share shutdowns. Add handlers under Setup.">
    <select value={edit @housing.handler_id}>
      <option value="">"None"</option>
      for id, handler in building.logbook.handlers key id {
        <option value="{id}">{handler.name}</option>
      }
    </select>
  </Field>
}
