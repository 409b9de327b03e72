import calls { Edit }
import editing { Draft }
import form_state
import ./form_parts { DeleteButton, Field, FormDialog, FormEnd }
import ../building
import ../rules/plant { Handler }
import ../rules/refusal { Refusal }

// Edits the air handler that has this id, or adds one.
pub view HandlerForm(id: Int? = none, on.close) {
  live saved = if id is some(known) { building.logbook.handlers.get(known) } else { none }
  var draft = Draft.of(@saved)
  var refusal: Refusal? = none

  fn save(entered: Handler) {
    save_handler(id, Handler { ..entered, name: entered.name.trim() })
    on.close()
  }

  // Taking an Edit makes the form stop once if another tab has changed the handler meanwhile.
  fn save_edit(edited: Edit<Handler>) { save(form_state.typed(edited)) }

  fn delete(known: Int) {
    building.change("Air handler deleted", logbook => logbook.remove_handler(known))
    on.close()
  }

  <FormDialog
    title={if id is none { "New air handler" } else { "Edit air handler" }}
    on.close={on.close()}
  >
    <form
      edits={edit @draft}
      key={id else 0}
      on.submit={(if id is none { save(form) } else { save_edit(form) }) catch Refusal(why) {
        @refusal = why
      }}
    >
      <Field label="Name"><input value={edit @draft.name}/></Field>
      <Field
        label="Cost of a shutdown ({building.logbook.tariff.currency.code})"
        hint="It's paid once, however many banks are changed."
      >
        <input inputmode="decimal" value={edit @draft.shutdown_cost}/>
      </Field>
      <FormEnd refusal={@refusal} on.cancel={on.close()}>
        if id is some(known) {
          <DeleteButton on.click={delete(known)}/>
        }
      </FormEnd>
    </form>
  </FormDialog>
}

fn save_handler(id: Int?, handler: Handler) {
  building.change("Air handler saved", logbook => match id {
    some(known) => logbook.edit_handler(known, handler)
    none => _ = logbook.add_handler(handler)
  })
}
