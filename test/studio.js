// Runs in the page before its own code, and gives it a sound clock that only moves when a test says.
// Chromium still makes the sound, but each sample is kept, and a busy machine can't shift any.
{
  const sampleRate = 48_000
  const tapeSeconds = 12
  let context = null
  let rendering = null

  window.AudioContext = class extends OfflineAudioContext {
    constructor() {
      super(2, tapeSeconds * sampleRate, sampleRate)
      context = this
    }

    get state() {
      return "running"
    }

    async resume() {}

    run() {
      if (rendering) super.resume()
      rendering ??= this.startRendering()
    }
  }

  window.studio = {
    // Leaves out the echo and all tones but one, so that nothing hides its end. They count from 0.
    solo(tone) {
      const connect = AudioNode.prototype.connect
      let count = 0
      ConvolverNode.prototype.connect = target => target
      OscillatorNode.prototype.connect = function (target) {
        return count++ === tone ? connect.call(this, target) : target
      }
    },

    runTo(seconds) {
      const paused = context.suspend(seconds)
      context.run()
      return paused
    },

    // Runs to the end of the tape, and gives the bytes of its left channel.
    async finish() {
      context.run()
      const bytes = new Uint8Array((await rendering).getChannelData(0).buffer)
      const base64 = btoa(Array.from(bytes, byte => String.fromCharCode(byte)).join(""))
      return { base64, sampleRate }
    },
  }
}
