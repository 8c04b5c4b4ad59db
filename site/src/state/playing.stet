// The notes that are being held. Everything that plays one comes through here.
import ../rules/mode as modes { Mode }
import ../rules/note { Note }
import ../sound/speaker { Speaker, Voice }
import ./tuning

// Each holder has one note at a time, and only it can let go of that.
pub type Holder = pointer(Int) | typing(Text) | tap | autoplay

// `home` is the seed that was home when the note began, or was last carried to another mode.
data Held { id: Int, note: Note, home: Int }

var held = Map<Holder, Held>()
var drone_id: Int? = none
var tone_count = 0
var last_played: Note? = none

pub var voice = Voice.harp

pub live is_droning = @drone_id is not none

// The last note, for as long as its seed is still in the head.
pub live latest: Note? = if @last_played is some(note) and note.seed < tuning.seed_count {
  note
} else {
  none
}

live notes = @held.values().map(one => one.note)
live pitches = @notes.map(note => tuning.head.pitch(note.seed))

// Seeds that share a pitch are one key, so they light up together.
pub fn is_lit(seed: Int) -> Bool { @pitches.has(tuning.head.pitch(seed)) }

pub fn is_held(note: Note) -> Bool {
  pitch = tuning.head.pitch(note.seed)
  @notes.any(other => other.octave == note.octave and tuning.head.pitch(other.seed) == pitch)
}

pub fn note_of(holder: Holder) -> Note? { @held.get(holder)?.note }

// Returns the tone's id, or none if the tab is hidden.
fn start_tone(note: Note, in_voice: Voice) -> Int? {
  if not Window.is_visible() { return none }
  @tone_count += 1

  // The prover allows that a port's call changes vars, so the id is kept in a local.
  id = @tone_count
  Speaker.start(id, note.hertz(tuning.head), in_voice)
  id
}

pub fn hold(holder: Holder, note: Note) {
  claim before Speaker.start(_, _, _) { last Window.is_visible() returned true }
  claim before Speaker.start(_, hertz, _) { identical(hertz, note.hertz(tuning.head)) }
  claim Speaker.start called or Window.is_visible() returned false

  // A tone that wasn't listed, or lost its place in the list, could never be released.
  claim every call in Speaker.start.calls { @held.get(holder)?.id == call.args.id }
  claim if (old @held).get(holder) is some(one) { Speaker.release(one.id) called }

  let_go(holder)
  id = start_tone(note, @voice) else return
  @held[holder] = Held { id, note, home: tuning.home }
  @last_played = note
}

pub fn let_go(holder: Holder) {
  claim if (old @held).get(holder) is some(own) { Speaker.release(own.id) called }
  claim before Speaker.release(id) { (old @held).get(holder)?.id == id }

  if @held.swap_remove(holder) is some(one) { Speaker.release(one.id) }
}

pub fn let_go_of_all() {
  claim every _, one in old @held { Speaker.release(one.id) called }

  for _, one in replace(edit @held, Map()) { Speaker.release(one.id) }
}

// Stops even the tones that were let go, and are still ringing.
pub fn silence() {
  set_droning(false)
  let_go_of_all()
  Speaker.silence()
}

// Plays a note for someone who has no way to hold it.
pub action tap(note: Note) {
  restart if running

  hold(:tap, note)
  await sleep(300ms)
  let_go(:tap)
}

pub fn pick_voice(picked: Voice) {
  @voice = picked
  tap(@latest else Note { seed: tuning.home })
}

// The drone is middle C, an octave down. An odd interval is much easier to hear against it.
pub fn set_droning(is_on: Bool) {
  claim before Speaker.start(_, _, _) { last Window.is_visible() returned true }
  claim if old @drone_id is some(sounding) { Speaker.release(sounding) called }
  claim if not is_on { Speaker.start never called }
  claim if is_on { Speaker.start called or Window.is_visible() returned false }
  claim every call in Speaker.start.calls { @drone_id == call.args.id }

  if @drone_id is some(id) { Speaker.release(id) }
  @drone_id = if is_on { start_tone(Note { seed: tuning.home, octave: -1 }, :organ) } else { none }
}

pub fn step_mode(steps: Int) {
  if tuning.scale_size is some(size) { change_mode(modes.stepped(tuning.mode, steps, size)) }
}

// Each held note of the scale keeps its place in it. `follow_tuning` then lets go of the rest.
pub fn change_mode(mode: Mode) {
  claim Speaker.start never called

  from = tuning.scale else return
  tuning.pick_mode(mode)
  to = tuning.scale else panic("a scale has all of its modes")
  if @last_played is some(last) and @notes.has(last) {
    @last_played = modes.carried(last, from, to) else last
  }

  for _, edit one in @held {
    if one.home == from.head.home and modes.carried(one.note, from, to) is some(note) {
      one = Held { id: one.id, note, home: to.head.home }
    }
  }
}

// A held note bends with its seed, unless home has moved and left it behind.
task follow_tuning {
  restart on tuning.angle, tuning.home

  for holder, one in copy @held {
    if one.home == tuning.home {
      Speaker.retune(one.id, one.note.hertz(tuning.head))
    } else {
      let_go(holder)
    }
  }
}
