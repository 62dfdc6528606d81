// Drives the built page in a real Chromium, for what a page test can't do to a browser.
import { spawn } from "node:child_process"
import { once } from "node:events"
import { mkdtempSync, readFileSync, rmSync } from "node:fs"
import { createServer } from "node:http"
import { tmpdir } from "node:os"
import { extname, join } from "node:path"
import { setTimeout as sleep } from "node:timers/promises"

export { sleep }

const title = "Spirals on the Windowsill"
const types = { ".html": "text/html", ".js": "text/javascript", ".css": "text/css" }

function sendFile(request, response) {
  const path = request.url === "/" ? "/index.html" : request.url
  try {
    const body = readFileSync(join(process.env.SITE, path))
    response.writeHead(200, { "content-type": types[extname(path)] ?? "text/plain" }).end(body)
  } catch {
    response.writeHead(404).end()
  }
}

// Serves the page on a port of its own. A browser keeps each port's storage apart, so this is how
// to get a first visit. Clearing the storage won't do, since an open page can put its garden back.
export async function newAddress() {
  const server = createServer(sendFile).listen(0, "127.0.0.1").unref()
  await once(server, "listening")
  return `http://127.0.0.1:${server.address().port}`
}

const profiles = mkdtempSync(join(tmpdir(), "windowsill-"))
const running = new Set()
process.on("exit", () => {
  for (const child of running) process.kill(-child.pid, "SIGKILL")
  rmSync(profiles, { recursive: true, force: true, maxRetries: 10 })
})

// A browser that's started again with the same profile has what the last one left on disk.
export function startBrowser(profile, flags = []) {
  const child = spawn(
    process.env.CHROME_PATH ?? process.env.CHROME ?? "chromium",
    [
      "--headless",
      "--remote-debugging-pipe",
      "--force-prefers-reduced-motion",
      `--user-data-dir=${join(profiles, profile)}`,
      ...(process.getuid() === 0 ? ["--no-sandbox"] : []),
      ...flags,
    ],
    { detached: true, stdio: ["ignore", "ignore", "ignore", "pipe", "pipe"] },
  )
  running.add(child)

  const waiting = new Map()
  let lastId = 0
  let unread = ""
  child.stdio[4].setEncoding("utf8").on("error", () => {}).on("data", chunk => {
    const messages = (unread + chunk).split("\0")
    unread = messages.pop()
    for (const message of messages.map(JSON.parse)) waiting.get(message.id)?.(message)
  })

  async function send(method, params = {}, sessionId) {
    const id = ++lastId
    child.stdio[3].write(JSON.stringify({ id, method, params, sessionId }) + "\0")
    const { result, error } = await new Promise(resolve => waiting.set(id, resolve))
    if (error) throw new Error(`${method}: ${error.message}`)
    return result
  }

  async function openWindow() {
    const place = { url: "about:blank", newWindow: true, width: 1366, height: 1000 }
    const { targetId } = await send("Target.createTarget", place)
    const { sessionId } = await send("Target.attachToTarget", { targetId, flatten: true })
    return new Window((method, params) => send(method, params, sessionId))
  }

  async function kill() {
    running.delete(child)
    process.kill(-child.pid, "SIGKILL")
    await once(child, "exit")
  }

  return { send, openWindow, kill }
}

// Waits for `read` to give `expected`, and fails if it never does.
export async function becomes(what, read, expected) {
  const deadline = Date.now() + 60_000
  for (;;) {
    const found = await read().catch(error => error.message)
    if (found === expected) return
    if (Date.now() > deadline) throw new Error(`${what} is "${found}", and not "${expected}"`)
    await sleep(20)
  }
}

class Window {
  constructor(send) { this.send = send }

  // Calls a function in the page.
  async run(code, ...values) {
    const expression = `(${code})(...${JSON.stringify(values)})`
    const { result, exceptionDetails } =
      await this.send("Runtime.evaluate", { expression, awaitPromise: true, returnByValue: true })
    if (exceptionDetails) throw new Error(exceptionDetails.exception.description)
    return result.value
  }

  text(selector) {
    return this.run(
      selector => [...document.querySelectorAll(selector)].map(it => it.textContent).join(" | "),
      selector,
    )
  }

  shows(selector, text) { return becomes(selector, () => this.text(selector), text) }

  async visit(address) {
    await this.send("Page.navigate", { url: address })
    await becomes("The address", () => this.run(() => location.origin), address)
    await this.shows("h1", title)
  }

  async reload() {
    await this.run(() => document.querySelector("h1").remove())
    await this.send("Page.reload")
    await this.shows("h1", title)
  }

  // Has every later page in this window run some code first.
  async prepare(code) {
    await this.send("Page.enable")
    await this.send("Page.addScriptToEvaluateOnNewDocument", { source: `(${code})()` })
  }

  // Presses the button whose label starts with this, once it's there and the clock has reached `at`.
  async press(label, { times = 1, at = 0 } = {}) {
    const tryToPress = () => this.run(async (label, times, at) => {
      const button = [...document.querySelectorAll("button:enabled")]
        .find(it => (it.ariaLabel ?? it.textContent).startsWith(label))
      if (!button) return "missing"
      while (Date.now() < at);
      for (let press = 0; press < times; press++) await button.click()
      return "pressed"
    }, label, times, at)
    await becomes(label, tryToPress, "pressed")
  }

  type(label, text, { at = 0 } = {}) {
    return this.run((label, text, at) => {
      const field = document.querySelector(`input[aria-label="${label}"]`)
      while (Date.now() < at);
      field.value = text
      field.dispatchEvent(new Event("input", { bubbles: true }))
    }, label, text, at)
  }
}
