// The fields and buttons that several forms have.

// An input and its label. If what's typed is refused, Stet puts the reason after the label, inside
// the div.
pub view Field(label: Str, ...input) {<div><label>{label} <input .../></label></div>}

pub view NoteField() {
  <Field label="Note for your guest (optional)" name="note" placeholder="Bring your own clippers"/>
}

pub view ReasonField(readers: Str, is_needed: Bool = true) {
  <Field
    label={if is_needed { "Reason" } else { "Reason (optional)" }}
    name="reason"
    autocomplete="off"
    required={is_needed}
  />
  <small class="muted">"{readers} can read this in the week's history."</small>
}

pub view DialogButtons(accept: Str, on.cancel) {
  <footer>
    <button type="button" on.click={on.cancel()}>"Cancel"</button>
    <button class="primary">{accept}</button>
  </footer>
}
