// The room that every tone is played in: a little echo, and a limit on how loud a chord can get.
import browser
import random

const echo_seconds = 1.8
const echo_level = 0.3

// Returns the node to play into.
pub fn build(context: BaseAudioContext) -> GainNode {
  entrance = GainNode(context, gain: 0.7)
  echo = ConvolverNode(context, buffer: dying_noise(context))
  echo_volume = GainNode(context, gain: echo_level)
  limiter = DynamicsCompressorNode(context, threshold: -12, knee: 6, ratio: 20, attack: 0.001)
  entrance.connect(limiter)
  entrance.connect(echo)
  echo.connect(echo_volume)
  echo_volume.connect(limiter)
  limiter.connect(context.destination)
  entrance
}

// Noise that dies away sounds much like a hall's answer to a clap.
fn dying_noise(context: BaseAudioContext) -> AudioBuffer {
  length = (context.sample_rate * echo_seconds).to_int_clamped()
  buffer = AudioBuffer(length: length, number_of_channels: 2, sample_rate: context.sample_rate)
  var noise = random.new(1)
  for channel in 0..2 {
    samples = List.filled_by(length, i => {
      F32((2.0 * noise.float() - 1.0) * (1.0 - F64(i) / F64(length)).powi(4))
    })

    buffer.copy_to_channel(samples, channel)
  }

  buffer
}
