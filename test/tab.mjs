// A tab with the page in it, which the scripts play and listen to.
import assert from "node:assert/strict"
import { readFileSync } from "node:fs"
import { setTimeout as sleep } from "node:timers/promises"
import { origin, send } from "./chromium.mjs"

const ear = readFileSync(new URL("ear.js", import.meta.url), "utf8")

// The page names its notes to the nearest cent.
const isInTune = (heard, hertz) => Math.abs(1200 * Math.log2(heard / hertz)) <= 1

export async function until(what, condition) {
  const deadline = Date.now() + 60_000
  while (!(await condition())) {
    assert(Date.now() < deadline, `Gave up waiting for ${what}.`)
    await sleep(50)
  }
}

// Opens the page for one test, and closes it when that's over.
export async function openTab(test, query, listener = ear) {
  const { targetId } = await send("Target.createTarget", { url: "about:blank" })
  test.after(() => send("Target.closeTarget", { targetId }))
  const { sessionId } = await send("Target.attachToTarget", { targetId, flatten: true })
  const tab = new Tab(sessionId)
  await tab.send("Page.enable")
  await tab.send("Page.addScriptToEvaluateOnNewDocument", { source: listener })
  await tab.send("Page.navigate", { url: `${origin}/?${query}` })
  await until("the page", () => tab.run(() => document.querySelector(".flower") !== null))
  return tab
}

class Tab {
  constructor(sessionId) {
    this.send = (method, params) => send(method, params, sessionId)
  }

  // Calls a function in the page.
  async run(code, ...args) {
    const { result, exceptionDetails } = await this.send("Runtime.evaluate", {
      expression: `(${code})(...${JSON.stringify(args)})`,
      returnByValue: true,
      awaitPromise: true,
    })

    assert(!exceptionDetails, result.description)
    return result.value
  }

  // Takes a capital letter, or a name such as "ArrowUp".
  key(type, key) {
    const code = key.length === 1 ? `Key${key}` : key
    return this.send("Input.dispatchKeyEvent", { type, key, code })
  }

  async press(key) {
    for (const type of ["keyDown", "keyUp"]) await this.key(type, key)
  }

  // Returns a function that comes back to the page.
  async hide() {
    const { targetId } = await send("Target.createTarget", { url: "about:blank" })
    await until("the page to be hidden", () => this.run(() => document.hidden))
    return async () => {
      await send("Target.closeTarget", { targetId })
      await this.send("Page.bringToFront")
      await until("the page to be shown", () => this.run(() => !document.hidden))
    }
  }

  mouse(type, point) {
    return this.send("Input.dispatchMouseEvent", { type, ...point, button: "left", clickCount: 1 })
  }

  finger(type, ...touchPoints) {
    return this.send("Input.dispatchTouchEvent", { type, touchPoints })
  }

  // Takes a point of the flower's picture, which is 1000 wide, to one of the window.
  onFlower(x, y) {
    return this.run((x, y) => {
      const box = document.querySelector(".flower").getBoundingClientRect()
      return { x: box.x + box.width * (0.5 + x / 1000), y: box.y + box.height * (0.5 + y / 1000) }
    }, x, y)
  }

  onButton(label) {
    return this.run(label => {
      const box = [...document.querySelectorAll("button")]
        .find(button => (button.ariaLabel ?? button.textContent) === label)
        .getBoundingClientRect()
      return { x: box.x + box.width / 2, y: box.y + box.height / 2 }
    }, label)
  }

  async click(label) {
    const middle = await this.onButton(label)
    await this.mouse("mousePressed", middle)
    await this.mouse("mouseReleased", middle)
  }

  // Fails unless the sound fits within so many seconds of its own clock.
  async expectSound(what, seconds, fits) {
    let deadline
    await until(what, async () => {
      const sound = await this.run(() => listen())
      if (!sound) return false
      if (fits(sound)) return true
      deadline ??= sound.time + seconds
      assert(sound.time < deadline, `Expected ${what}, but heard ${JSON.stringify(sound)}.`)
      return false
    })
  }

  // Each of these frequencies is heard, and nothing else but their harmonics.
  expectNotes(notes) {
    const isHarmonic = (heard, note) => isInTune(heard, Math.round(heard / note) * note)
    return this.expectSound(`${notes.join(", ")} Hz`, 3, ({ peak, partials }) =>
      peak > 0.001 &&
      notes.every(note => partials.some(heard => isInTune(heard, note))) &&
      partials.every(heard => notes.some(note => isHarmonic(heard, note))))
  }

  // Nothing is heard, and no oscillator is left running unheard either.
  expectSilence(seconds) {
    return this.expectSound("silence", seconds, ({ peak, runningOscillators }) =>
      peak < 0.0001 && runningOscillators === 0)
  }

  // Waits for the end of the sample that a voice gives of itself.
  async chooseVoice(voice) {
    await this.click(voice)
    await this.expectSilence(fadeSeconds[voice])
  }
}

// How long each voice may take to die away, with the room's echo and the time that the ear needs.
export const fadeSeconds = { Harp: 6, Chime: 8, Organ: 4 }

// The quarter of a second that Escape or a hidden tab may take, and the time that the ear needs.
export const stopSeconds = 1
