// Plays the scale in use from the typing keys.
import ../rules/layout as layouts { Layout, Place }
import ../rules/note { Note }
import ./playing
import ./tuning

var shift = 0

live layout: Layout? = tuning.scale.map(scale => Layout { scale, shift: @shift })

// A shift that suits a scale of 200 notes would put one of 5 far out of hearing.
task return_to_middle_c {
  restart on tuning.scale_size

  @shift = 0
}

pub fn note_at(place: Place) -> Note? { @layout?.note_at(place) }

pub fn can_shift_by(rows: Int) -> Bool { @layout?.can_shift_by(rows) else false }

pub fn shift_by(rows: Int) {
  if can_shift_by(rows) { @shift += rows }
}

// A text field keeps its keys, and so do the browser's own shortcuts.
pub fn is_for_playing(event: KeyEvent) -> Bool {
  not (event.in_text_field or event.ctrl or event.alt or event.meta)
}

pub fn press(event: KeyEvent) {
  if not is_for_playing(event) { return }
  place = layouts.place_of(event.code) else return
  event.prevent_default()
  if not event.repeat and note_at(place) is some(note) { playing.hold(:typing(event.code), note) }
}

pub fn release(event: KeyEvent) { playing.let_go(:typing(event.code)) }

// The keys of a chord that's still held shouldn't repeat into a field.
pub fn keep_held_key_from_typing(event: KeyEvent) {
  if event.repeat and playing.note_of(:typing(event.code)) is not none { event.prevent_default() }
}

// A Mac doesn't report keys that come up while its Command key is down.
pub fn let_go_if_meta_is_down(event: KeyEvent) {
  if event.meta { playing.let_go_of_all() }
}
