import calls { Edit }
import editing { Draft }
import form_state
import ./form_parts { Field, FormDialog }
import ./record_editor { RecordFormEnd, record_editor }
import ../building
import ../rules/plant { FilterType, Grade }

// Edits the filter type that has this id, or adds one.
pub view TypeForm(id: Int? = none, on.close) {
  live saved = if id is some(known) { building.logbook.types.get(known) } else { none }
  var draft = Draft.of(@saved)
  live editor = record_editor(:filter_type, id, on.close: on.close())

  fn save(entered: FilterType) { @editor.save(:filter_type(entered)) }

  // Taking an Edit makes the form stop once if another tab has changed the type meanwhile.
  fn save_edit(edited: Edit<FilterType>) { save(form_state.typed(edited)) }

  // A saved type's exponent may have come from its data sheet, so only a new one's is filled in.
  fn suggest_exponent() {
    if id is none and @draft.grade.value() is some(grade) {
      @draft.exponent.set(grade.usual_exponent)
    }
  }

  <FormDialog title={@editor.title} on.close={on.close()}>
    <form
      edits={edit @draft}
      key={id else 0}
      on.submit={if id is none { save(form) } else { save_edit(form) }}
    >
      <Field label="Name"><input value={edit @draft.name}/></Field>
      <div class="pair">
        <Field label="Grade">
          <select value={edit @draft.grade} on.change={suggest_exponent()}>
            <option value="">"Choose…"</option>
            for grade in Grade.all { <option value={grade.name}>{grade.label}</option> }
          </select>
        </Field>
        <Field label="Price of a cell ({building.logbook.tariff.currency.code})">
          <input inputmode="decimal" value={edit @draft.cell_price}/>
        </Field>
        <Field label="Pressure limit (Pa)">
          <input inputmode="numeric" value={edit @draft.limits.pressure}/>
        </Field>
        <Field label="Maximum age (weeks)">
          <input inputmode="numeric" value={edit @draft.limits.weeks}/>
        </Field>
      </div>
      <Field
        label="Flow exponent"
        hint="At 1, twice the airflow doubles the drop. At 2, it quadruples it."
      >
        <input inputmode="decimal" value={edit @draft.exponent}/>
      </Field>
      <RecordFormEnd editor={@editor}/>
    </form>
  </FormDialog>
}
