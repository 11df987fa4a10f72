// The parts that several forms share.
import widgets/dialog
import ./layout { Field }

pub view FormDialog(title: Str, on.close, children: view()) {
  <dialog.Dialog class="form-dialog" aria-label={title} on.close={on.close()}>
    <div class="stack"><h2>{title}</h2> children()</div>
  </dialog.Dialog>
}

pub view Buttons(submit: Str, on.cancel) {
  <footer>
    <button type="button" on.click={on.cancel()}>"Cancel"</button>
    <button class="primary">{submit}</button>
  </footer>
}

// Unlike other typing, a combination is never stored on the device.
pub view CombinationField(label: Str, ...Field) {
  <Field
    label={label}
    name="combination"
    class="combination"
    inputmode="numeric"
    autocomplete="off"
    data-never-store=""
    required
    ...
  />
}
