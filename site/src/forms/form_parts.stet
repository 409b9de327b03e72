// What the forms have in common.
import time { Date }
import widgets/dialog
import ../building
import ../rules/refusal { Refusal }

// A click outside doesn't close it, since that would lose what has been typed.
pub view FormDialog(title: Str, on.close, children: view()) {
  <dialog.AlertDialog aria-label={title} on.close={on.close()}>
    <h2>{title}</h2>
    children()
  </dialog.AlertDialog>
}

// The box keeps a field's hint and its error with it, when two fields are side by side.
pub view Field(label: Str, hint: Str = "", children: view()) {
  <div class="form-field">
    <label>{label} children()</label>
    if not hint.is_empty() { <small class="muted">{hint}</small> }
  </div>
}

pub view FormEnd(refusal: Refusal?, on.cancel, children: view()) {
  if refusal is some(why) { <p class="alert danger" role="alert">{why.message}</p> }
  <footer>
    children()
    <button type="button" on.click={on.cancel()}>"Cancel"</button>
    <button class="primary">"Save"</button>
  </footer>
}

pub view DeleteButton(on.click) {
  <button type="button" class="ghost danger" style.margin-right="auto" on.click={on.click()}>
    "Delete"
  </button>
}

pub fn refuse_future(day: Date) {
  if day > building.today { fail Refusal.in_future }
}
