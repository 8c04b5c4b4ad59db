#!/usr/bin/env node
// A browser allows no sound until the first finger lifts. This listens to what comes out then.
import assert from "node:assert/strict"
import { test } from "node:test"
import { fadeSeconds, openTab } from "./tab.mjs"

// One note of the harp peaks at about 0.33, and two together at over 0.5.
const loudestNote = 0.4

const piano = "angle=7/12&seeds=100"
const [onC, onEFlat, onFSharp, onA] = [[0, -200], [200, 0], [0, 200], [-200, 0]]
const onGround = [-180, 48]
const tenLaps = Array(10).fill([onC, onEFlat, onFSharp, onA]).flat()

async function strum(tab, [first, ...rest], ending = "touchEnd") {
  await tab.finger("touchStart", await tab.onFlower(...first))
  for (const point of rest) await tab.finger("touchMove", await tab.onFlower(...point))
  await tab.finger(ending)
}

// This note is heard, and no others have been along with it.
async function expectOnly(tab, hertz) {
  await tab.expectNotes([hertz])
  const { loudest } = await tab.run(() => listen())
  assert(loudest < loudestNote, `Expected one note, but heard a peak of ${loudest}.`)
}

test("a first strum sounds just its last note, and all of its tones end", async t => {
  const tab = await openTab(t, piano)
  await strum(tab, tenLaps)
  await expectOnly(tab, 440)
  await tab.expectSilence(fadeSeconds.Harp)
})

// Each of these lets go of its last note before any sound is allowed.
for (const [name, path, ending] of [
  ["a touch that slides onto bare ground", [onA, onGround], "touchEnd"],
  ["a strum that ends on bare ground", [...tenLaps, onGround], "touchEnd"],
  ["a touch that's interrupted", [onA], "touchCancel"],
]) {
  test(`after ${name}, the next note sounds alone`, async t => {
    const tab = await openTab(t, piano)
    await strum(tab, path, ending)
    await tab.mouse("mousePressed", await tab.onFlower(...onEFlat))
    await expectOnly(tab, 311.127)
  })
}
