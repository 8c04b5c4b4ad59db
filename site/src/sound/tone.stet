// One tone, made of Web Audio nodes.
import browser
import ./speaker { Voice }

// Times are in seconds. `decay` and `release` are how long the level takes to fall to about a
// third, and `sustain` is the share of it that lasts for as long as the tone is held.
data Timbre {
  harmonics: List<F64>,
  level: F64,
  attack: F64,
  decay: F64,
  sustain: F64,
  release: F64,
}

// Every overtone is a true harmonic, so that the voice adds no tuning of its own to the scale's.
table timbre_of(voice: Voice) -> Timbre {
  :harp  => harp
  :chime => chime
  :organ => organ
}

const harp = Timbre {
  harmonics: [1.0, 0.55, 0.36, 0.2, 0.08, 0.1, 0.07, 0.04],
  level: 0.26,
  attack: 0.005,
  decay: 0.9,
  sustain: 0.0,
  release: 0.45,
}

const chime = Timbre {
  harmonics: [1.0, 0.04, 0.0, 0.42, 0.0, 0.0, 0.0, 0.12, 0.0, 0.16],
  level: 0.22,
  attack: 0.003,
  decay: 1.3,
  sustain: 0.0,
  release: 0.7,
}

const organ = Timbre {
  harmonics: [1.0, 0.6, 0.45, 0.25, 0.2, 0.14, 0.05, 0.08],
  level: 0.15,
  attack: 0.04,
  decay: 0.3,
  sustain: 0.8,
  release: 0.08,
}

// A fast strum lets go of a seed as soon as it touches it, and that still has to be heard.
const shortest_hold = 0.08

// After this many of its time constants, a fade is too quiet to hear.
const fades_to_silence = 7.0

pub type Tone {
  oscillator: OscillatorNode,
  // The release has a gain of its own, so it never has to interrupt the attack or the decay.
  damper: GainNode,
  started: F64,
  release_time: F64,
}

// A wave is slow to build, and a strum may start hundreds of tones, so they share these.
pub type Waves { by_voice: List<PeriodicWave> }

pub fn Waves.new(context: BaseAudioContext) -> Waves {
  by_voice = Voice.all.map(voice => PeriodicWave(context, imag: [0.0] + timbre_of(voice).harmonics))
  Waves { by_voice }
}

pub fn Tone.start(output: AudioNode, waves: Waves, hertz: F64, voice: Voice) -> Tone {
  context = output.context
  now = context.current_time
  timbre = timbre_of(voice)
  wave = waves.by_voice[Int(voice)]
  oscillator = OscillatorNode(context, frequency: hertz, periodic_wave: wave)

  // A tone dulls as it dies, as a string's does.
  filter = BiquadFilterNode(context, type: :lowpass, frequency: min(12.0 * hertz, 14_000.0), q: 0)
  filter.frequency.set_target_at_time((2.0 + 6.0 * timbre.sustain) * hertz, now, timbre.decay / 4.0)

  envelope = GainNode(context, gain: 0)
  envelope.gain.set_value_at_time(0, now)
  envelope.gain.linear_ramp_to_value_at_time(timbre.level, now + timbre.attack)
  envelope.gain.set_target_at_time(timbre.level * timbre.sustain, now + timbre.attack, timbre.decay)

  damper = GainNode(context)
  oscillator.connect(filter)
  filter.connect(envelope)
  envelope.connect(damper)
  damper.connect(output)
  oscillator.start(now)
  Tone { oscillator, damper, started: now, release_time: timbre.release }
}

pub fn Tone.glide_to(self, hertz: F64) {
  @oscillator.frequency.set_target_at_time(hertz, @now(), 0.015)
}

pub fn Tone.release(self) { @fade(max(@now(), @started + shortest_hold), @release_time) }

// Ends the tone as fast as it can without a click.
pub fn Tone.cut(self) { @fade(@now(), 0.01) }

// Ends the tone with no fade, which would click if it were sounding.
pub fn Tone.cancel(self) { @oscillator.stop(@now()) }

fn Tone.fade(self, from: F64, time_constant: F64) {
  @damper.gain.cancel_scheduled_values(from)
  @damper.gain.set_target_at_time(0, from, time_constant)
  @oscillator.stop(from + fades_to_silence * time_constant)
}

fn Tone.now(self) -> F64 { @oscillator.context.current_time }
