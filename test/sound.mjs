#!/usr/bin/env node
// Listens to the real synthesizer. The frequencies are worked out from middle C, at 261.626 Hz.
import assert from "node:assert/strict"
import { test } from "node:test"
import { fadeSeconds, openTab, stopSeconds } from "./tab.mjs"

// The home row is C, D, E, G and A, and then the same an octave up.
const pentatonic = "angle=7/12&seeds=24&scale=5"

for (const voice of ["Harp", "Chime", "Organ"]) {
  test(`${voice} plays a note between the piano's keys, and stops once it's let go`, async t => {
    const tab = await openTab(t, "angle=7/24&seeds=24&scale=3")
    await tab.chooseVoice(voice)
    await tab.key("keyDown", "S")
    await tab.expectNotes([320.244])
    await tab.key("keyUp", "S")
    await tab.expectSilence(fadeSeconds[voice])

    // A tone that ends before it has faded clicks. The organ is too quick for this ear, so it's
    // left to stopping.mjs.
    const { peakAtLastEnd } = await tab.run(() => listen())
    assert(voice === "Organ" || peakAtLastEnd < 0.002, `It ended at a level of ${peakAtLastEnd}.`)
  })
}

test("letting go of one note of a wide chord stops just that one", async t => {
  const tab = await openTab(t, pentatonic)
  await tab.chooseVoice("Organ")
  for (const letter of "VGY") await tab.key("keyDown", letter)
  await tab.expectNotes([195.998, 440, 1046.502])
  await tab.key("keyUp", "V")
  await tab.expectNotes([440, 1046.502])
})

test("a held note bends as the angle turns, and the drone stays where it is", async t => {
  const tab = await openTab(t, pentatonic)
  await tab.chooseVoice("Organ")
  await tab.click("Drone")
  await tab.key("keyDown", "G")
  await tab.expectNotes([130.813, 440])
  await tab.click("Quarter tones")
  await tab.expectNotes([130.813, 479.823])
})

test("a held major chord glides to minor over the drone, and nothing sounds again", async t => {
  const tab = await openTab(t, "angle=7/12&seeds=24&scale=7&mode=3")
  await tab.chooseVoice("Organ")
  await tab.click("Drone")
  for (const letter of "DG") await tab.key("keyDown", letter)
  await tab.expectNotes([130.813, 329.628, 391.995])
  const started = () => tab.run(() => listen().startedOscillators)
  const before = await started()
  await tab.press("BracketRight")
  await tab.expectNotes([130.813, 311.127, 391.995])
  assert.equal(await started(), before)
})

// A page test puts its fingers down one at a time.
test("two fingers that leave a field together play the typed step, and both let go", async t => {
  const tab = await openTab(t, "angle=7/12&seeds=24&scale=7&mode=2")
  await tab.chooseVoice("Organ")
  await tab.run(() => document.querySelector("#steps .large input").select())
  await tab.send("Input.insertText", { text: "220" })
  const [onSeedFour, onSeedSix] = [await tab.onFlower(81.3, -47), await tab.onFlower(101.9, 58.8)]
  await tab.finger("touchStart", { ...onSeedFour, id: 1 }, { ...onSeedSix, id: 2 })
  await tab.expectNotes([297.077, 337.332])
  assert.notEqual(await tab.run(() => document.activeElement.tagName), "INPUT")
  await tab.finger("touchEnd")
  await tab.expectSilence(fadeSeconds.Organ)
})

test("a flurry of notes leaves only twenty ringing, and those stop too", async t => {
  const tab = await openTab(t, pentatonic)
  await tab.click("Chime")
  const letters = [..."ASDFG".repeat(8)]
  await Promise.all(letters.flatMap(one => [tab.key("keyDown", one), tab.key("keyUp", one)]))
  await tab.expectSound("at most twenty tones", 1, ({ peak, runningOscillators }) =>
    peak > 0.001 && runningOscillators <= 20)
  await tab.expectSilence(fadeSeconds.Chime)
})

test("Escape ends every oscillator, and the next note sounds alone", async t => {
  const tab = await openTab(t, pentatonic)
  for (const button of ["Chime", "Drone"]) await tab.click(button)
  for (const letter of "AS") await tab.press(letter)
  await tab.key("keyDown", "D")
  await tab.expectSound("chimes", 3, ({ peak }) => peak > 0.1)
  await tab.press("Escape")
  await tab.expectSilence(stopSeconds)
  await tab.key("keyDown", "G")
  await tab.expectNotes([440])
})
