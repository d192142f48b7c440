// The parts that forms share.
import widgets/dialog

// An input and its label. If what's typed is refused, Stet puts the reason after the label, inside
// the div.
pub view Field(label: Str, ...input) {<div><label>{label} <input .../></label></div>}

// A button whose `on.clear` empties a field. The browser sends no event for a value that code
// wrote, so this reports the change, and the dialog knows that something was entered.
pub view ClearButton(label: Str, field_id: Str, on.clear) {
  <button
    type="button"
    class="link"
    on.click={
      on.clear()
      Window.report_change(field_id)
    }
  >
    {label}
  </button>
}

pub view FormDialog(title: Str, on.close, children: view()) {
  var has_entries = false

  // Escape and a click outside are easy to do by mistake, so unlike Cancel they ask first.
  action dismiss() {
    skip if running

    if not @has_entries
        or await dialog.confirm(
          "Discard what you've entered?",
          accept: "Discard",
          decline: "Keep editing",
          is_destructive: true,
        ) {
      await on.close()
    }
  }

  <dialog.Dialog
    class="form-dialog"
    aria-label={title}
    on.input={@has_entries = true}
    on.change={@has_entries = true}
    on.close={dismiss()}
  >
    <h2>{title}</h2>
    children()
  </dialog.Dialog>
}

pub view FormButtons(submit: Str, on.cancel) {
  <footer>
    <button type="button" on.click={on.cancel()}>"Cancel"</button>
    <button class="primary">{submit}</button>
  </footer>
}
