#!/usr/bin/env node
// Records how the sound stops.
import { test } from "node:test"
import { fadeSeconds, until } from "./tab.mjs"
import { record } from "./tape.mjs"

// The home row is C, D, E, G and A.
const pentatonic = "angle=7/12&seeds=24&scale=5"
const voices = Object.keys(fadeSeconds)

// Waits for the page to let go of the sample that a voice gives of itself.
async function choose(tab, voice) {
  await tab.click(voice)
  await until("the sample to be let go", () => tab.run(() => !document.querySelector(".lit")))
}

// The sample is tone 0, so the notes that follow count from 1.
const solo = (tab, tone) => tab.run(tone => studio.solo(tone), tone)

for (const voice of voices) {
  for (const held of [0.01, 1]) {
    test(`${voice} fades before it ends, when it's let go after ${held} s`, async t => {
      const tape = await record(t, pentatonic, async (tab, runTo) => {
        await solo(tab, 1)
        await choose(tab, voice)
        await tab.key("keyDown", "A")
        await runTo(held)
        await tab.key("keyUp", "A")
      })

      tape.expectSoundAt(held + 0.005)
      tape.expectNoClick()
      tape.expectSilenceFrom(held + fadeSeconds[voice])
    })
  }

  // Each of the first twenty is cut short twenty notes later. At the faster pace, that's before its
  // release has begun.
  for (const [tone, pace] of [[1, 0.003], [20, 0.01]]) {
    test(`${voice} fades when it's cut short, as number ${tone} of forty quick notes`, async t => {
      const tape = await record(t, pentatonic, async (tab, runTo) => {
        await solo(tab, tone)
        await choose(tab, voice)
        for (const [i, letter] of [..."ASDFG".repeat(8)].entries()) {
          await runTo(pace * (i + 1))
          await tab.press(letter)
        }
      })

      const cut = pace * (tone + 20)
      tape.expectSoundAt(cut)
      tape.expectNoClick()
      tape.expectSilenceFrom(cut + 0.1)
    })
  }
}

const ways = {
  "Escape": tab => tab.press("Escape"),
  "hiding the tab": async tab => {
    const comeBack = await tab.hide()
    await comeBack()
  },
}

// After this second, two notes are ringing, and a third and the drone are held.
async function playChimes(tab, runTo) {
  await tab.click("Chime")
  await tab.click("Drone")
  await runTo(0.4)
  await tab.press("A")
  await runTo(0.6)
  await tab.press("S")
  await runTo(0.8)
  await tab.key("keyDown", "D")
  await runTo(1)
}

for (const [way, stop] of Object.entries(ways)) {
  test(`${way} silences chimes and the drone within a quarter of a second`, async t => {
    const tape = await record(t, pentatonic, async (tab, runTo) => {
      await playChimes(tab, runTo)
      await stop(tab)
    })

    tape.expectSoundAt(1)
    tape.expectSilenceFrom(1.25)
  })
}
