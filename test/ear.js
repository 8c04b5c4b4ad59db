// Runs in the page before its own code, and listens to all that it sends to the loudspeaker.
{
  let analyser = null
  let startedOscillators = 0
  let runningOscillators = 0
  let loudest = 0
  let peakAtLastEnd = 0

  function recentPeak() {
    if (!analyser) return 0
    const samples = new Float32Array(analyser.fftSize)
    analyser.getFloatTimeDomainData(samples)
    return Math.max(...samples.map(Math.abs))
  }

  setInterval(() => (loudest = Math.max(loudest, recentPeak())), 100)

  const connect = AudioNode.prototype.connect
  AudioNode.prototype.connect = function (target, ...rest) {
    if (target instanceof AudioDestinationNode) {
      analyser ??= new AnalyserNode(this.context, { fftSize: 32768, smoothingTimeConstant: 0 })
      connect.call(this, analyser)
    }

    return connect.call(this, target, ...rest)
  }

  const start = OscillatorNode.prototype.start
  OscillatorNode.prototype.start = function (...when) {
    startedOscillators += 1
    runningOscillators += 1
    this.addEventListener("ended", () => {
      runningOscillators -= 1
      peakAtLastEnd = recentPeak()
    })

    start.apply(this, when)
  }

  // The frequencies that stand out, down to 25 dB below the loudest.
  function partials() {
    const levels = new Float32Array(analyser.frequencyBinCount)
    analyser.getFloatFrequencyData(levels)
    const faintest = Math.max(...levels) - 25
    const found = []
    for (let bin = 10; bin < levels.length - 10; bin++) {
      const [below, level, above] = levels.subarray(bin - 1, bin + 2)
      if (level <= faintest || level < Math.max(...levels.subarray(bin - 10, bin + 11))) continue

      // A bin is over a hertz wide, and a parabola through three finds the peak within it.
      const offset = (below - above) / (below - 2 * level + above) / 2
      found.push(((bin + offset) * analyser.context.sampleRate) / analyser.fftSize)
    }

    return found
  }

  // Describes the last three quarters of a second, or returns null if nothing has been played.
  // `time` is in seconds on the sound's own clock, which a busy machine slows with the sound.
  // `loudest` is the highest peak since the page opened, and `peakAtLastEnd` is the peak as it was
  // when an oscillator last ended.
  window.listen = () => {
    if (!analyser) return null
    const time = analyser.context.currentTime
    const peak = recentPeak()
    loudest = Math.max(loudest, peak)
    const levels = { peak, loudest, peakAtLastEnd }
    return { time, ...levels, partials: partials(), startedOscillators, runningOscillators }
  }
}
