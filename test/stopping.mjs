#!/usr/bin/env node
// Records how the sound stops.
import assert from "node:assert/strict"
import { test } from "node:test"
import { fadeSeconds, until } from "./tab.mjs"
import { record } from "./tape.mjs"

// The home row is C, D, E, G and A.
const pentatonic = "angle=7/12&seeds=24&scale=5"
const voices = Object.keys(fadeSeconds)

// Waits for the page to let go of the sample that a voice gives of itself.
async function choose(tab, voice) {
  await tab.click(voice)
  await tab.run(() => new Promise(requestAnimationFrame))
  await until("the sample to be let go", () => tab.run(() => !document.querySelector(".lit")))
}

// Leaves nothing to hide the end of this tone. The sample is tone 0, so the notes count from 1.
async function solo(tab, tone) {
  await tab.run(tone => studio.solo(tone), tone)
  await tab.run(() => studio.leaveOutEcho())
}

for (const voice of voices) {
  for (const held of [0.01, 1]) {
    test(`${voice} fades before it ends, when it's let go after ${held} s`, async t => {
      const tape = await record(t, pentatonic, async (tab, runTo) => {
        await solo(tab, 1)
        await choose(tab, voice)
        await tab.key("keyDown", "A")
        await runTo(held)
        await tab.key("keyUp", "A")
      })

      tape.expectSoundAt(held + 0.005)
      tape.expectNoClick()
      tape.expectSilenceFrom(held + fadeSeconds[voice])
    })
  }

  // Each of the first twenty is cut short twenty notes later. At the faster pace, that's before its
  // release has begun.
  for (const [tone, pace] of [[1, 0.003], [20, 0.01]]) {
    test(`${voice} fades when it's cut short, as number ${tone} of forty quick notes`, async t => {
      const tape = await record(t, pentatonic, async (tab, runTo) => {
        await solo(tab, tone)
        await choose(tab, voice)
        for (const [i, letter] of [..."ASDFG".repeat(8)].entries()) {
          await runTo(pace * (i + 1))
          await tab.press(letter)
        }
      })

      const cut = pace * (tone + 20)
      tape.expectSoundAt(cut)
      tape.expectNoClick()
      tape.expectSilenceFrom(cut + 0.1)
    })
  }
}

const ways = {
  "Escape": tab => tab.press("Escape"),
  "hiding the tab": async tab => {
    const comeBack = await tab.hide()
    await comeBack()
  },
}

// Each piece plays up to this time. Before about 2 s, Chromium runs even an idle limiter, which
// would hide how a new one starts.
const stop = 3

const pieces = {
  "chimes and the drone": async (tab, runTo) => {
    await tab.click("Chime")
    await tab.click("Drone")
    await runTo(stop - 0.6)
    await tab.press("A")
    await runTo(stop - 0.4)
    await tab.press("S")
    await runTo(stop - 0.2)
    await tab.key("keyDown", "D")
    await runTo(stop)
  },
  "an echo": async (tab, runTo) => {
    await choose(tab, "Organ")
    await runTo(stop - 0.7)
    await tab.press("S")
    await runTo(stop)
  },
  "a loud chord": async (tab, runTo) => {
    await choose(tab, "Organ")
    for (const letter of "ZXCVASDFQWER") await tab.key("keyDown", letter)
    await runTo(stop)
  },
  "a scale and a flurry, soon after another Escape": async (tab, runTo) => {
    await tab.press("A")
    await runTo(stop - 0.25)
    await tab.press("Escape")
    await tab.click("Scale")
    for (const letter of "ASDF".repeat(7)) await tab.press(letter)
    await runTo(stop)
  },
}

for (const way in ways) {
  test(`${way} silences chimes and the drone within a quarter of a second`, async t => {
    const tape = await record(t, pentatonic, async (tab, runTo) => {
      await pieces["chimes and the drone"](tab, runTo)
      await ways[way](tab)
    })

    tape.expectSoundAt(stop)
    tape.expectNoClick()
    tape.expectSilenceFrom(stop + 0.25)
  })
}

for (const [way, delay] of [["Escape", 0], ["hiding the tab", 0.1], ["Escape", 0.25]]) {
  const next = stop + delay

  async function playNext(tab, runTo) {
    if (delay > 0) await runTo(next)
    await tab.key("keyDown", "G")
    await runTo(next + 0.5)
    await tab.key("keyUp", "G")
  }

  test(`${delay} s after ${way} stops any piece, a chime sounds as it would alone`, async t => {
    const alone = await record(t, pentatonic, async (tab, runTo) => {
      await choose(tab, "Organ")
      await runTo(stop)
      await tab.run(() => studio.solo(1))
      await tab.click("Chime")
      await playNext(tab, runTo)
    })

    for (const piece in pieces) {
      await t.test(piece, async t => {
        const tape = await record(t, pentatonic, async (tab, runTo) => {
          await pieces[piece](tab, runTo)
          await tab.click("Chime")
          await ways[way](tab)
          await playNext(tab, runTo)
        })

        for (const time of [stop, next + 1.5]) tape.expectSoundAt(time)
        tape.expectNoClick()
        tape.minus(alone).expectSilenceFrom(stop + 0.25)

        // Any sooner, and the piece can be too loud for the chime to be picked out from it.
        tape.expectAllOf(alone, Math.max(next, stop + 0.02), next + 0.05)
      })
    }
  })
}

test("a strum across a full head doesn't clip, even straight after Escape", async t => {
  const tape = await record(t, "angle=377/987&seeds=400", async (tab, runTo) => {
    await tab.mouse("mousePressed", await tab.onFlower(-250, 0))
    await tab.mouse("mouseMoved", await tab.onFlower(250, 0))
    await runTo(stop)
    await tab.press("Escape")
    for (const x of [-250, 250]) await tab.mouse("mouseMoved", await tab.onFlower(x, 50))
  })

  tape.expectSoundAt(stop + 0.5)
  assert(tape.peak(0) <= 1, `The peak is ${tape.peak(0)}.`)
})

test("a note that's stopped before the browser allows sound is never heard", async t => {
  const tape = await record(t, pentatonic, async tab => {
    await tab.run(() => studio.allowSound(false))
    await tab.key("keyDown", "A")
    await tab.press("Escape")
    await tab.run(() => studio.allowSound(true))
  })

  tape.expectSilenceFrom(0)
})
