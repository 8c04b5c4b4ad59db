// Plays the chosen scale from the typing keys, and steps through its modes.
import ../rules/layout as layouts { Layout, Place }
import ../rules/note { Note }
import ./playing
import ./tuning

var shift = 0

live layout: Layout? = tuning.scale.map(scale => Layout { scale, shift: @shift })

// A shift that suits a scale of 200 notes would put one of 5 far out of hearing.
task return_to_middle_c {
  restart on tuning.scale_size

  @shift = 0
}

pub fn note_at(place: Place) -> Note? { @layout?.note_at(place) }

pub fn can_shift_by(rows: Int) -> Bool { @layout?.can_shift_by(rows) else false }

pub fn shift_by(rows: Int) {
  if can_shift_by(rows) { @shift += rows }
}

// These are the two keys to the right of P.
table mode_steps(code: Str) -> Int? {
  "BracketLeft"  => -1
  "BracketRight" => 1
  else           => none
}

pub fn press(event: KeyEvent) {
  // A Mac doesn't report keys that come up while Command is down.
  if event.meta { playing.let_go_of_all() }

  // The keys of a chord that's still held shouldn't type into a field.
  if event.repeat and playing.note_of(:typing(event.code)) is not none { event.prevent_default() }
  if event.in_text_field or event.ctrl or event.alt or event.meta { return }
  if mode_steps(event.code) is some(steps) {
    event.prevent_default()
    if not event.repeat { playing.step_mode(steps) }
  }

  place = layouts.place_of(event.code) else return
  event.prevent_default()
  if not event.repeat and note_at(place) is some(note) { playing.hold(:typing(event.code), note) }
}

pub fn release(event: KeyEvent) { playing.let_go(:typing(event.code)) }
