// What the rest of the page does to the text fields, each of which keeps its own text.
import browser

// Each field puts its figure back whenever this changes.
pub var reset_count = 0

pub fn reset() { @reset_count += 1 }

// A mouse leaves a field as it goes down, but a finger would stay in it. By the time this returns,
// the field's text has been accepted or refused, and the page has followed.
pub fn leave() {
  field = document.query_selector(`input:focus:not([type="range"])`) else return
  field.blur()

  // The field's handler runs during the first wait, and the tasks that follow it in the second.
  for _ in 0..2 { await next_draw() }
}
