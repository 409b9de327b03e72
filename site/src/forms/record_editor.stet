// Adding, editing and deleting one of Setup's records, which are the filter types and the handlers.
// A draft can't be generic, so each kind still has a form of its own, with its fields.
import ./form_parts { DeleteButton, FormEnd }
import ../building
import ../rules/logbook { Logbook }
import ../rules/plant { FilterType, Handler }
import ../rules/refusal { Refusal }

pub table Kind | noun: Str {
  filter_type  | "Filter type"
  handler      | "Air handler"
}

pub type Record = filter_type(FilterType) | handler(Handler)

// Edits the record that has this id, or adds one.
pub helper record_editor(kind: Kind, id: Int?, on.close) {
  pub var refusal: Refusal? = none
  pub live is_new = id is none
  pub live title = "{if @is_new { "New" } else { "Edit" }} {kind.noun.lower_ascii()}"

  pub fn save(entered: Record) {
    edited = id
    finish("saved", logbook => put(edit logbook, edited, entered))
  }

  pub fn delete() {
    (deleted, from) = (id else return, kind)
    finish("deleted", logbook => match from {
      :filter_type => logbook.remove_type(deleted)
      :handler => logbook.remove_handler(deleted)
    })
  }

  pub fn close() { on.close() }

  fn finish(verb: Str, make_change: pure fn(edit Logbook) fails Refusal) {
    building.change("{kind.noun} {verb}", make_change) catch why {
      @refusal = why
      return
    }

    close()
  }
}

fn put(edit logbook: Logbook, id: Int?, record: Record) {
  match record {
    :filter_type(entered) => {
      named = FilterType { ..entered, name: entered.name.trim() }
      if id is some(known) { logbook.edit_type(known, named) } else { _ = logbook.add_type(named) }
    }
    :handler(entered) => {
      named = Handler { ..entered, name: entered.name.trim() }
      if id is some(known) {
        logbook.edit_handler(known, named)
      } else {
        _ = logbook.add_handler(named)
      }
    }
  }
}

pub view RecordFormEnd(editor: record_editor) {
  <FormEnd refusal={editor.refusal} on.cancel={editor.close()}>
    if not editor.is_new { <DeleteButton on.click={editor.delete()}/> }
  </FormEnd>
}
