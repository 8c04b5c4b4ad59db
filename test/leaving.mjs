#!/usr/bin/env node
// Hides the page, or takes the focus or the mouse from it, and listens to what it does meanwhile.
import assert from "node:assert/strict"
import { test } from "node:test"
import { setTimeout as sleep } from "node:timers/promises"
import { fadeSeconds, openTab, stopSeconds, until } from "./tab.mjs"

// The home row is C, D, E, G and A, and the spoke at three o'clock is E♭.
const pentatonic = "angle=7/12&seeds=28&scale=5"

// In headless Chromium, every window has the focus. A frame can take it, though, and the browser
// then sends the page the blur that it would for another window. Returns a way to come back.
async function leaveForFrame(tab) {
  await tab.run(() => {
    const frame = document.documentElement.appendChild(document.createElement("iframe"))
    frame.style = "position: fixed; top: 0; width: 1px; height: 1px"
    frame.contentWindow.focus()
  })

  assert(await tab.run(() => frames[0].document.hasFocus() && !document.hidden))
  return () => tab.run(() => {
    window.focus()
    document.querySelector("iframe").remove()
  })
}

const degrees = tab => tab.run(() => document.querySelector("#degrees").textContent)

// The organ never fades while it's held, so only a release can silence these.
async function holdDroneKeyAndSpoke(t) {
  const tab = await openTab(t, pentatonic)
  await tab.chooseVoice("Organ")
  await tab.click("Drone")
  await tab.key("keyDown", "G")
  await tab.mouse("mousePressed", await tab.onFlower(180, 0))
  await tab.expectNotes([130.813, 311.127, 440])
  return tab
}

test("a hidden tab stops all that was held, and can be played again on coming back", async t => {
  const tab = await holdDroneKeyAndSpoke(t)
  const comeBack = await tab.hide()
  await tab.expectSilence(stopSeconds)
  await comeBack()
  await tab.key("keyDown", "S")
  await tab.expectNotes([293.665])
})

test("a hidden tab stops strumming a spiral, and coming back starts nothing", async t => {
  const tab = await openTab(t, pentatonic)
  await tab.click("7 rising spirals")
  await tab.expectSound("a spiral", 3, ({ peak }) => peak > 0.001)
  const comeBack = await tab.hide()
  await tab.expectSilence(stopSeconds)
  await comeBack()
  await sleep(1000)
  await tab.expectSilence(0)
})

test("each time the page loses the focus, it lets go of what's held but the drone", async t => {
  const tab = await holdDroneKeyAndSpoke(t)
  const comeBack = await leaveForFrame(tab)
  await tab.expectNotes([130.813])
  await comeBack()

  // The button could have come up unreported, so this is no longer a strum.
  await tab.mouse("mouseMoved", await tab.onFlower(0, 160))
  await tab.key("keyDown", "S")
  await tab.expectNotes([130.813, 293.665])
  const comeBackAgain = await leaveForFrame(tab)
  await tab.expectNotes([130.813])
  await comeBackAgain()
})

// The scale is a long one, so that it lasts on a slow machine too.
for (const [piece, query] of [
  ["Scale", "angle=1/1000&seeds=200&scale=200"],
  ["7 rising spirals", pentatonic],
]) {
  test(`"${piece}" and the drift carry on without the focus`, async t => {
    const tab = await openTab(t, query)
    await tab.click(piece)
    await tab.click("Drift")
    const comeBack = await leaveForFrame(tab)
    const { startedOscillators } = await tab.run(() => listen())
    await tab.expectSound("more notes", 10, now => now.startedOscillators >= startedOscillators + 3)
    const before = await degrees(tab)
    await until("the angle to drift", async () => (await degrees(tab)) !== before)
    await comeBack()
  })
}

async function releaseOutsideWindow(tab) {
  for (const type of ["mouseMoved", "mouseReleased"]) await tab.mouse(type, { x: -20, y: -20 })
}

test("a key that went blank under the mouse stops when that's let go outside the window", async t => {
  const tab = await openTab(t, pentatonic)
  await tab.chooseVoice("Organ")
  await tab.mouse("mousePressed", await tab.onButton("Key 0: A"))
  await tab.key("keyDown", "ArrowUp")
  await tab.expectNotes([3520])
  await releaseOutsideWindow(tab)
  await tab.expectSilence(fadeSeconds.Organ)
})

function setSeeds(tab, count) {
  return tab.run(count => {
    const slider = document.querySelector("input[aria-label=Seeds]")
    slider.value = count
    slider.dispatchEvent(new Event("input", { bubbles: true }))
  }, count)
}

test("whatever the mouse holds stops outside the window, even if it's no longer drawn", async t => {
  const tab = await openTab(t, pentatonic)
  await tab.chooseVoice("Organ")
  for (const [name, point] of [
    ["a seed", await tab.onFlower(-185, 0)],
    ["a spoke", await tab.onFlower(-135, 0)],
    ["a petal", await tab.onFlower(-360, 0)],
    ["a typing key", await tab.onButton("Key G: A")],
  ]) {
    await t.test(name, async () => {
      await setSeeds(tab, 28)
      await tab.mouse("mousePressed", point)
      await setSeeds(tab, 1)
      await tab.expectNotes([440])
      await releaseOutsideWindow(tab)
      await tab.expectSilence(fadeSeconds.Organ)
    })
  }
})
