import calls { Edit }
import editing { Draft }
import form_state
import ./form_parts { DeleteButton, Field, FormDialog, FormEnd }
import ../building
import ../rules/plant { FilterType, Grade }
import ../rules/refusal { Refusal }

// Edits the filter type that has this id, or adds one.
pub view TypeForm(id: Int? = none, on.close) {
  live saved = if id is some(known) { building.logbook.types.get(known) } else { none }
  var draft = Draft.of(@saved)
  var refusal: Refusal? = none

  fn save(entered: FilterType) {
    save_type(id, FilterType { ..entered, name: entered.name.trim() })
    on.close()
  }

  // Taking an Edit makes the form stop once if another tab has changed the type meanwhile.
  fn save_edit(edited: Edit<FilterType>) { save(form_state.typed(edited)) }

  fn delete(known: Int) {
    building.change("Filter type deleted", logbook => logbook.remove_type(known))
    on.close()
  }

  // A saved type's exponent may have come from its data sheet, so only a new one's is filled in.
  fn suggest_exponent() {
    if id is none and @draft.grade.value() is some(grade) {
      @draft.exponent.set(grade.usual_exponent)
    }
  }

  <FormDialog
    title={if id is none { "New filter type" } else { "Edit filter type" }}
    on.close={on.close()}
  >
    <form
      edits={edit @draft}
      key={id else 0}
      on.submit={(if id is none { save(form) } else { save_edit(form) }) catch Refusal(why) {
        @refusal = why
      }}
    >
      <Field label="Name"><input value={edit @draft.name}/></Field>
      <div class="pair">
        <Field label="Grade">
          <select value={edit @draft.grade} on.change={suggest_exponent()}>
            <option value="">"Choose…"</option>
            for grade in Grade.all { <option value={grade.name}>{grade.label}</option> }
          </select>
        </Field>
        <Field label="Price of a cell ({building.logbook.tariff.currency.code})">
          <input inputmode="decimal" value={edit @draft.cell_price}/>
        </Field>
        <Field label="Pressure limit (Pa)">
          <input inputmode="numeric" value={edit @draft.limits.pressure}/>
        </Field>
        <Field label="Maximum age (weeks)">
          <input inputmode="numeric" value={edit @draft.limits.weeks}/>
        </Field>
      </div>
      <Field
        label="Flow exponent"
        hint="At 1, twice the airflow doubles the drop. At 2, it quadruples it."
      >
        <input inputmode="decimal" value={edit @draft.exponent}/>
      </Field>
      <FormEnd refusal={@refusal} on.cancel={on.close()}>
        if id is some(known) {
          <DeleteButton on.click={delete(known) catch why { @refusal = why }}/>
        }
      </FormEnd>
    </form>
  </FormDialog>
}

fn save_type(id: Int?, filter_type: FilterType) {
  building.change("Filter type saved", logbook => match id {
    some(known) => logbook.edit_type(known, filter_type)
    none => _ = logbook.add_type(filter_type)
  })
}
