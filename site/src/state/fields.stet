// What's been typed in the three text fields, and when that's accepted, refused or dropped.
// text_field.stet draws each of them.
import browser
import ../rules/scale { Step }
import ../rules/step_size
import ../rules/typed_angle
import ./tuning

pub type Field = angle | step(Step)

// Text that hasn't been accepted. Once it's refused, its advice stays while it's being corrected.
pub data Draft { text: Text, advice: Text? }

// A field that has no draft shows its figure.
var drafts = Map<Field, Draft>()

pub fn draft_in(field: Field) -> Draft? { @drafts.get(field) }

pub fn advice_for(field: Field) -> Text? { @drafts.get(field)?.advice }

pub fn set_text(field: Field, text: Str) {
  // Either step's size settles the other's, so only one of them has a draft at a time.
  if field is :step(_) {
    @drafts.retain((other, _) => other == field or other == :angle)
  }

  @drafts[field] = Draft { text, advice: advice_for(field) }
}

// Accepts or refuses the draft. A figure may be rounded, so one that wasn't typed changes nothing.
pub fn submit(field: Field) {
  text = draft_in(field)?.text else return
  if tune_or_advise(field, text) is some(advice) {
    @drafts[field] = Draft { text, advice }
  } else {
    @drafts.swap_remove(field)
  }
}

// Returns advice if the text is refused.
fn tune_or_advise(field: Field, text: Str) -> Text? {
  match field {
    :angle => tuning.set_angle(typed_angle.parse(text)) catch refusal { return refusal.advice }
    :step(step) => tuning.set_step(step, step_size.parse(text)) catch refusal {
      return refusal.advice(step)
    }
  }

  none
}

pub fn drop_drafts() { @drafts.clear() }

// A draft goes when what it was typed over does. Every figure depends on the angle.
task follow_angle {
  restart on tuning.angle

  drop_drafts()
}

// Only the steps' figures depend on the scale.
task follow_scale {
  restart on tuning.scale_size

  @drafts.retain((field, _) => field == :angle)
}

// A mouse leaves a field as it goes down, but a finger would stay in it. By the time this returns,
// the field's text has been accepted or refused, and the page has followed.
pub fn leave() {
  input = document.query_selector(`input:focus:not([type="range"])`) else return
  input.blur()

  // The field's handler runs during the first wait, and the tasks that follow it in the second.
  // Unlike a sleep or a frame, these waits let no input in, and touch.stet relies on that.
  for _ in 0..2 { await next_draw() }
}
