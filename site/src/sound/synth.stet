// The real Speaker, which keeps track of the tones that are sounding.
import browser
import ./room { Room }
import ./speaker { Speaker, Voice }
import ./tone { Tone, Waves }

// A long strum would otherwise pile up more tones than a phone can play.
const most_ringing = 20

// A room takes a moment to warm up, so there's always a spare.
data Output { context: AudioContext, room: Room, spare: Room, noise: AudioBuffer, waves: Waves }

// A browser allows sound only after a click or a key press, so this is made for the first tone.
var output: Output? = none

var held = Map<Int, Tone>()
var ringing: List<Tone> = []

pub data Synth {}

pub Synth is Speaker {
  fn start(self, id: Int, hertz: F64, voice: Voice) { start_tone(id, hertz, voice) }
  fn retune(self, id: Int, hertz: F64) { retune_tone(id, hertz) }
  fn release(self, id: Int) { release_tone(id) }
  fn silence(self) { silence_all() }
}

fn start_tone(id: Int, hertz: F64, voice: Voice) {
  if @output is none and window.supports("AudioContext") {
    context = AudioContext()
    noise = room.dying_noise(context)
    @output = Output {
      context,
      room: Room(context, noise),
      spare: Room(context, noise),
      noise,
      waves: Waves(context),
    }
  }

  ready = @output else return
  drop_unheard(ready.context)
  wake(ready.context)
  @held[id] = Tone.start(ready.room.entrance, ready.waves, hertz, voice)
}

fn retune_tone(id: Int, hertz: F64) {
  if @held.get(id) is some(tone) { tone.glide_to(hertz) }
}

fn release_tone(id: Int) {
  ready = @output else return
  tone = @held.swap_remove(id) else return
  drop_unheard(ready.context)
  tone.release()
  @ringing.push(tone)
  while @ringing.size > most_ringing { @ringing.remove(0).cut() }
  wake(ready.context)
}

// An echo can't be emptied, so the next tone gets another room.
fn silence_all() {
  ready = @output else return
  tones = replace(edit @held, Map()).values() + replace(edit @ringing, [])
  if tones.is_empty() { return }
  room.close(ready.room)
  for tone in tones { tone.cut() }
  @output = Output { ..ready, room: ready.spare, spare: Room(ready.context, ready.noise) }
}

// On a touch screen, sound is only allowed once the first finger lifts. The tones that were let go
// before then are still waiting, and would all sound at once.
fn drop_unheard(context: AudioContext) {
  if context.state == :running { return }
  for tone in replace(edit @ringing, []) { tone.cancel() }
}

action wake(context: AudioContext) {
  overlap if running

  if context.state == :running { return }

  // If the browser refuses, the next tone asks again.
  await context.resume() catch _ {}
}
