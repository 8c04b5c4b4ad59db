// The real Speaker, which keeps track of the tones that are sounding.
import browser
import ./room
import ./speaker { Speaker, Voice }
import ./tone { Tone, Waves }

// A long strum would otherwise pile up more tones than a phone can play.
const most_ringing = 20

data Output { context: AudioContext, room: GainNode, waves: Waves }

// A browser allows sound only after a click or a key press, so this is made for the first tone.
var output: Output? = none

var held = Map<Int, Tone>()
var ringing: List<Tone> = []

pub data Synth {}

pub Synth is Speaker {
  fn start(self, id: Int, hertz: F64, voice: Voice) { start_tone(id, hertz, voice) }
  fn retune(self, id: Int, hertz: F64) { retune_tone(id, hertz) }
  fn release(self, id: Int) { release_tone(id) }
}

fn start_tone(id: Int, hertz: F64, voice: Voice) {
  if @output is none and window.supports("AudioContext") {
    context = AudioContext()
    @output = Output { context, room: room.build(context), waves: Waves(context) }
  }

  ready = @output else return
  drop_unheard(ready.context)
  wake(ready.context)
  @held[id] = Tone.start(ready.room, ready.waves, hertz, voice)
}

fn retune_tone(id: Int, hertz: F64) {
  if @held.get(id) is some(tone) { tone.glide_to(hertz) }
}

fn release_tone(id: Int) {
  ready = @output else return
  tone = @held.swap_remove(id) else return
  drop_unheard(ready.context)
  tone.release()
  @ringing.push(tone)
  while @ringing.size > most_ringing { @ringing.remove(0).cut() }
  wake(ready.context)
}

// On a touch screen, sound is only allowed once the first finger lifts. The tones that were let go
// before then are still waiting, and would all sound at once.
fn drop_unheard(context: AudioContext) {
  if context.state == :running { return }
  for tone in replace(edit @ringing, []) { tone.cancel() }
}

action wake(context: AudioContext) {
  overlap if running

  if context.state == :running { return }

  // If the browser refuses, the next tone asks again.
  await context.resume() catch _ {}
}
