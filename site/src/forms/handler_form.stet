import calls { Edit }
import editing { Draft }
import form_state
import ./form_parts { Field, FormDialog }
import ./record_editor { RecordFormEnd, record_editor }
import ../building
import ../rules/plant { Handler }

// Edits the air handler that has this id, or adds one.
pub view HandlerForm(id: Int? = none, on.close) {
  live saved = if id is some(known) { building.logbook.handlers.get(known) } else { none }
  var draft = Draft.of(@saved)
  live editor = record_editor(:handler, id, on.close: on.close())

  fn save(entered: Handler) { @editor.save(:handler(entered)) }

  // Taking an Edit makes the form stop once if another tab has changed the handler meanwhile.
  fn save_edit(edited: Edit<Handler>) { save(form_state.typed(edited)) }

  <FormDialog title={@editor.title} on.close={on.close()}>
    <form
      edits={edit @draft}
      key={id else 0}
      on.submit={if id is none { save(form) } else { save_edit(form) }}
    >
      <Field label="Name"><input value={edit @draft.name}/></Field>
      <Field
        label="Cost of a shutdown ({building.logbook.tariff.currency.code})"
        hint="It's paid once, however many banks are changed."
      >
        <input inputmode="decimal" value={edit @draft.shutdown_cost}/>
      </Field>
      <RecordFormEnd editor={@editor}/>
    </form>
  </FormDialog>
}
