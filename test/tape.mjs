// Records the page sample by sample, for what's too brief for the ear, such as a click.
import assert from "node:assert/strict"
import { readFileSync } from "node:fs"
import { openTab } from "./tab.mjs"

const studioScript = readFileSync(new URL("studio.js", import.meta.url), "utf8")

// One note peaks at about 0.3, and this is 50 dB below that.
const faintest = 0.001

// This many seconds hold a whole wave of the drone.
const moment = 0.008

// The sound's clock starts at 0 with the first tone. It stands still while `play` uses the tab, and
// `runTo` takes it on to so many seconds.
export async function record(test, query, play) {
  const tab = await openTab(test, query, studioScript)
  await play(tab, seconds => tab.run(seconds => studio.runTo(seconds), seconds))
  const { base64, sampleRate } = await tab.run(() => studio.finish())
  const bytes = new Uint8Array(Buffer.from(base64, "base64"))
  return new Tape(new Float32Array(bytes.buffer), sampleRate)
}

// Times are in seconds.
class Tape {
  constructor(samples, sampleRate) {
    Object.assign(this, { samples, sampleRate })
  }

  part(from, to) {
    const part = this.samples.subarray(from * this.sampleRate, to * this.sampleRate)
    assert(part.length > 0, `The tape has nothing from ${from} s to ${to} s.`)
    return part
  }

  peak(from, to = Infinity) {
    return this.part(from, to).reduce((peak, sample) => Math.max(peak, Math.abs(sample)), 0)
  }

  expectSoundAt(time) {
    const peak = this.peak(time - moment, time)
    assert(peak > faintest, `Expected sound at ${time} s, but the peak is ${peak}.`)
  }

  expectSilenceFrom(time) {
    const peak = this.peak(time)
    assert(peak < 0.0001, `Expected silence from ${time} s, but the peak is ${peak}.`)
  }

  // This has as much of the other tape's sound as that has, whatever else it has too.
  expectAllOf(other, from, to) {
    const [mine, wanted] = [this.part(from, to), other.part(from, to)]
    const overlap = samples => samples.reduce((sum, sample, i) => sum + sample * wanted[i], 0)
    const share = overlap(mine) / overlap(wanted)
    assert(share > 0.9, `From ${from} s to ${to} s, it has only ${share} of the sound.`)
  }

  minus(other) {
    return new Tape(this.samples.map((sample, i) => sample - other.samples[i]), this.sampleRate)
  }

  // A sound that can be heard, and falls to a tenth from one moment to the next, ends with a click.
  expectNoClick() {
    const end = this.samples.length / this.sampleRate - moment
    for (let time = moment; time < end; time += 0.001) {
      const [before, after] = [this.peak(time - moment, time), this.peak(time, time + moment)]
      if (before < faintest) continue
      assert(after > before / 10, `It falls from ${before} to ${after} at ${time} s.`)
    }
  }
}
