// Runs in the page before its own code, and gives it a sound clock that only a test can move.
// Chromium still makes the sound, but each sample is kept, and a busy machine can't shift any.
{
  const sampleRate = 32_000
  const tapeSeconds = 10
  let context = null
  let rendering = null
  let isAllowed = true

  window.AudioContext = class extends OfflineAudioContext {
    constructor() {
      super(2, tapeSeconds * sampleRate, sampleRate)
      context = this
    }

    get state() {
      return isAllowed ? "running" : "suspended"
    }

    async resume() {}

    run() {
      if (rendering) super.resume()
      rendering ??= this.startRendering()
    }
  }

  window.studio = {
    // A touch screen allows no sound until the first finger lifts.
    allowSound(isOn) {
      isAllowed = isOn
    },

    // Leaves out all but one of the tones from now on, which count from 0.
    solo(tone) {
      const connect = AudioNode.prototype.connect
      let count = 0
      OscillatorNode.prototype.connect = function (target) {
        return count++ === tone ? connect.call(this, target) : target
      }
    },

    leaveOutEcho() {
      ConvolverNode.prototype.connect = target => target
    },

    runTo(seconds) {
      const paused = context.suspend(seconds)
      context.run()
      return paused
    },

    // Runs to the end of the tape, and gives the bytes of its left channel.
    async finish() {
      context.run()
      const reader = new FileReader()
      reader.readAsDataURL(new Blob([(await rendering).getChannelData(0)]))
      await new Promise(done => (reader.onload = done))
      return { base64: reader.result.split(",")[1], sampleRate }
    },
  }
}
