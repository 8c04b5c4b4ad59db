// Drives the built site in Chromium, for what a page test can't do, such as listening to it.
import { spawn } from "node:child_process"
import { once } from "node:events"
import { existsSync, mkdtempSync, readFileSync, rmSync } from "node:fs"
import { createServer } from "node:http"
import { tmpdir } from "node:os"
import { delimiter, extname, join } from "node:path"
import { after } from "node:test"

const contentTypes = {
  ".html": "text/html",
  ".js": "text/javascript",
  ".css": "text/css",
  ".svg": "image/svg+xml",
}

const server = createServer((request, response) => {
  const { pathname } = new URL(request.url, origin)
  const file = join(process.env.SITE, pathname === "/" ? "index.html" : pathname)
  const type = contentTypes[extname(file)]
  if (!type || !existsSync(file)) return response.writeHead(404).end()
  response.writeHead(200, { "content-type": type }).end(readFileSync(file))
})

await once(server.listen(0, "127.0.0.1"), "listening")
export const origin = `http://127.0.0.1:${server.address().port}`

function findChromium() {
  const names = ["chromium", "chromium-browser", "google-chrome"]
  const onPath = process.env.PATH.split(delimiter)
    .flatMap(folder => names.map(name => join(folder, name)))
    .find(existsSync)
  const found = process.env.CHROME_PATH || process.env.CHROME || onPath
  if (!found) throw new Error("Put Chromium on PATH, or name it in CHROME_PATH.")
  return found
}

const profile = mkdtempSync(join(tmpdir(), "sunflower-"))
const chromium = spawn(
  findChromium(),
  [
    "--headless",
    "--remote-debugging-pipe",
    "--disable-background-networking",
    // The sound is still made, in real time, but goes to no device.
    "--disable-audio-output",
    "--window-size=1280,900",
    `--user-data-dir=${profile}`,
    ...(process.env.STET_NO_BROWSER_SANDBOX === "1" ? ["--no-sandbox"] : []),
  ],
  { stdio: ["ignore", "ignore", "ignore", "pipe", "pipe"] },
)

// Each message of the DevTools protocol is JSON, and ends with a zero byte.
const waiting = new Map()
let sentCount = 0
let unread = ""

chromium.stdio[4].setEncoding("utf8").on("data", chunk => {
  const messages = (unread + chunk).split("\0")
  unread = messages.pop()
  for (const reply of messages.map(text => JSON.parse(text))) waiting.get(reply.id)?.(reply)
})

const exited = once(chromium, "exit").then(() => {
  for (const answer of waiting.values()) answer({ error: { message: "Chromium has exited" } })
})

export async function send(method, params = {}, sessionId = undefined) {
  const id = ++sentCount
  chromium.stdio[3].write(JSON.stringify({ id, method, params, sessionId }) + "\0")
  const { result, error } = await new Promise(answer => waiting.set(id, answer))
  waiting.delete(id)
  if (error) throw new Error(`${method}: ${error.message}`)
  return result
}

// Chromium exits when its pipe closes, so it can't outlast even a script that's killed.
after(async () => {
  chromium.stdio[3].end()
  await exited
  server.close()
  rmSync(profile, { recursive: true, force: true, maxRetries: 10 })
})
