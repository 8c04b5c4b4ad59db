// The notes that are being held. Everything that plays one comes through here.
import ../rules/note { Note }
import ../sound/speaker { Speaker, Voice }
import ./tuning

// Each holder has one note at a time, and only it can let go of that.
pub type Holder = pointer(Int) | typing(Text) | tap | autoplay

data Held { id: Int, note: Note }

var held = Map<Holder, Held>()
var next_id = 0
var last_played: Note? = none

pub var voice = Voice.harp

// The last note, for as long as its seed is still in the head.
pub live latest: Note? = if @last_played is some(note) and note.seed < tuning.seed_count {
  note
} else {
  none
}

live notes = @held.values().map(one => one.note)
live pitches = @notes.map(note => tuning.angle.pitch(note.seed))

// Seeds that share a pitch are one key, so they light up together.
pub fn is_lit(seed: Int) -> Bool { @pitches.has(tuning.angle.pitch(seed)) }

pub fn is_held(note: Note) -> Bool { @notes.has(note) }

pub fn hold(holder: Holder, note: Note) {
  let_go(holder)
  Speaker.start(@next_id, note.hertz(tuning.angle), @voice)
  @held[holder] = Held { id: @next_id, note }
  @next_id += 1
  @last_played = note
}

pub fn let_go(holder: Holder) {
  if @held.swap_remove(holder) is some(one) { Speaker.release(one.id) }
}

pub fn let_go_of_all() {
  for holder in @held.keys() { let_go(holder) }
}

// Plays a note for someone who has no way to hold it.
pub action tap(note: Note) {
  restart if running

  hold(:tap, note)
  await sleep(300ms)
  let_go(:tap)
}

task follow_angle {
  restart on tuning.angle

  for _, one in @held { Speaker.retune(one.id, one.note.hertz(tuning.angle)) }
}
