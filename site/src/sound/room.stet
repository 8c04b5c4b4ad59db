// The room that every tone is played in: a little echo, and a limit on how loud a chord can get.
import browser
import random

const echo_seconds = 1.8
const echo_level = 0.3

// A room that's closed falls to about a third in the first time, and is silent by the second.
const closing_time_constant = 0.02
const closing_seconds = 0.2

// Tones play into the entrance.
pub type Room { pub readonly entrance: GainNode, exit: GainNode }

pub fn Room.new(context: BaseAudioContext, noise: AudioBuffer) -> Room {
  entrance = GainNode(context, gain: 0.7)
  echo = ConvolverNode(context, buffer: noise)
  echo_volume = GainNode(context, gain: echo_level)
  limiter = DynamicsCompressorNode(context, threshold: -12, knee: 6, ratio: 20, attack: 0.001)
  exit = GainNode(context)
  entrance.connect(limiter)
  entrance.connect(echo)
  echo.connect(echo_volume)
  echo_volume.connect(limiter)
  limiter.connect(exit)
  exit.connect(context.destination)
  warm_up(limiter)
  Room { entrance, exit }
}

// Fades out all that's in the room, for good.
pub action close(room: Room) {
  overlap if running

  context = room.exit.context
  closed = context.current_time
  room.exit.gain.set_target_at_time(0, closed, closing_time_constant)

  // If the browser isn't making sound, the fade would wait, and be heard with the next note.
  while context.state == :running and context.current_time < closed + closing_seconds {
    await sleep(50ms)
  }

  room.exit.disconnect()
}

// A new limiter starts shut, and only opens while something plays through it, so it would swallow
// the first tone's attack. This plays it something that's too faint to hear.
fn warm_up(limiter: DynamicsCompressorNode) {
  whisper = ConstantSourceNode(limiter.context, offset: 1e-9)
  whisper.connect(limiter)
  whisper.start()
  whisper.stop(limiter.context.current_time + 0.5)
}

// Noise that dies away sounds much like a hall's answer to a clap.
pub fn dying_noise(context: BaseAudioContext) -> AudioBuffer {
  length = (context.sample_rate * echo_seconds).to_int_clamped()
  buffer = AudioBuffer(length: length, number_of_channels: 2, sample_rate: context.sample_rate)
  var noise = random.new(1)
  for channel in 0..2 {
    samples = List.filled_by(length, i => {
      F32((2.0 * noise.float() - 1.0) * (1.0 - F64(i) / F64(length)).powi(4))
    })

    buffer.copy_to_channel(samples, channel)
  }

  buffer
}
