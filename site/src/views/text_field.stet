// A figure that can be typed over, with a few words on either side. fields.stet keeps what's typed.
import ../state/drift
import ../state/fields { Field }

// The typing keys can't play while a field has the focus. So once Enter has accepted its text, the
// focus goes to the element whose id is `exit_to`, which has to be one that takes no keys.
pub view TextField(
  field: Field,
  figure: Str,
  label: Str,
  before: Str = "",
  after: Str,
  exit_to: Str,
  ...form,
) {
  live text = fields.draft_in(field)?.text else Text(figure)

  fn enter() {
    fields.submit(field)
    if fields.advice_for(field) is none { Window.focus(exit_to) }
  }

  <form ... on.submit={enter()}>
    {before}
    // Leaving is heard as a blur. A change would miss a rounded figure that's typed again.
    <input
      aria-label={label}
      aria-invalid={fields.advice_for(field) is not none}
      autocomplete="off"
      style.--characters={max(figure.size, @text.char_count())}
      value={@text}
      on.focus={drift.stop()}
      on.input={fields.set_text(field, value)}
      on.blur={fields.submit(field)}
    />
    <span>{after}</span>
  </form>
}

pub view Advice(field: Field, ...p) {
  if fields.advice_for(field) is some(advice) { <p ... class="danger" role="alert">{advice}</p> }
}
