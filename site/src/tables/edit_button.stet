import icons { Icon }

// The pencil at the end of a table's row. `what` tells it from the others, as in "Edit Bag".
pub view EditButton(what: Str, on.click) {
  <button class="ghost icon small" aria-label="Edit {what}" on.click={on.click()}>
    <Icon name={icons.pencil}/>
  </button>
}
