// Drives the built site in an ordinary Chromium. Unlike the tabs of a page test, it keeps pages
// alive for Back, and its clock runs on while a page is busy.
import { spawn } from "node:child_process"
import { mkdtempSync, readFileSync, rmSync } from "node:fs"
import { createServer } from "node:http"
import { tmpdir } from "node:os"
import { extname, join } from "node:path"
import { setTimeout as sleep } from "node:timers/promises"

export { sleep }

const types = { ".html": "text/html", ".js": "text/javascript", ".css": "text/css", ".svg": "image/svg+xml" }
const patience_ms = 120_000

const server = createServer((request, response) => {
  const path = new URL(request.url, "http://site").pathname.replace(/^\/$/, "/index.html")
  try {
    const body = readFileSync(join(process.env.SITE, path))
    response.writeHead(200, { "content-type": types[extname(path)] }).end(body)
  } catch {
    response.writeHead(404).end()
  }
})
await new Promise(listening => server.listen(0, "127.0.0.1", listening))

const profile = mkdtempSync(join(tmpdir(), "wandering-border-"))
const chromium = spawn(
  process.env.CHROME_PATH ?? "chromium",
  ["--headless", "--no-sandbox", "--remote-debugging-pipe", `--user-data-dir=${profile}`],
  { stdio: ["ignore", "ignore", "ignore", "pipe", "pipe"] },
)

const awaited = new Map()
let next_id = 1, unread = ""
chromium.stdio[4].setEncoding("utf8").on("data", chunk => {
  const messages = (unread + chunk).split("\0")
  unread = messages.pop()
  for (const message of messages.map(it => JSON.parse(it))) awaited.get(message.id)?.(message)
})

function send(method, params = {}, sessionId) {
  const id = next_id++
  chromium.stdio[3].write(JSON.stringify({ id, method, params, sessionId }) + "\0")
  return new Promise((resolve, reject) => {
    const timer = setTimeout(() => reject(new Error(`${method} had no answer`)), patience_ms).unref()
    awaited.set(id, ({ result, error }) => {
      clearTimeout(timer)
      error ? reject(new Error(`${method}: ${error.message}`)) : resolve(result)
    })
  })
}

class Tab {
  constructor(session) { this.send = (method, params) => send(method, params, session) }

  // Runs a function in the page.
  async run(code, ...values) {
    const { result, exceptionDetails } = await this.send("Runtime.evaluate", {
      expression: `(${code})(...${JSON.stringify(values)})`, returnByValue: true, awaitPromise: true,
    })
    if (exceptionDetails) throw new Error(exceptionDetails.exception.description)
    return result.value
  }

  // A page that's being replaced can't answer, so that counts as "not yet".
  async until(code, ...values) {
    const deadline = Date.now() + patience_ms
    while (!await this.run(code, ...values).catch(() => false)) {
      if (Date.now() > deadline) throw new Error(`never true: ${code}\n${await this.text("body")}`)
      await sleep(25)
    }
  }

  // Waits for a valley, and for any exact answer that it's working out.
  settled() {
    return this.until(() => document.querySelector(".year") && !document.body.innerText.includes("Working out"))
  }

  async #navigate(method, params) {
    await this.run(() => { window.is_being_left = true; addEventListener("pageshow", () => { window.is_being_left = false }) })
    await this.send(method, params)
    await this.until(() => !window.is_being_left)
    await this.settled()
  }

  visit(address) { return this.#navigate("Page.navigate", { url: `http://127.0.0.1:${server.address().port}${address}` }) }
  reload() { return this.#navigate("Page.reload") }

  // Goes back or forward by this many entries.
  async go(steps) {
    const { currentIndex, entries } = await this.send("Page.getNavigationHistory")
    await this.send("Page.navigateToHistoryEntry", { entryId: entries[currentIndex + steps].id })
    await this.until(index => navigation.currentEntry.index === index, currentIndex + steps - 1)
    await sleep(200)
    await this.settled()
  }

  text(selector) {
    return this.run(it => [...document.querySelectorAll(it)].map(e => e.innerText).join(" | "), selector)
  }

  kept() { return this.run(() => ({ ...localStorage })) }
  keep(key, value) { return this.run((...pair) => localStorage.setItem(...pair), key, JSON.stringify(value)) }

  async press(key) {
    for (const type of ["keyDown", "keyUp"]) await this.send("Input.dispatchKeyEvent", { type, key })
  }

  // The middle of the button that has this label.
  async spot(label) {
    const find = `label => [...document.querySelectorAll("button:enabled")].find(it => (it.ariaLabel ?? it.innerText.trim()) === label)`
    await this.until(`label => !!(${find})(label)`, label)
    return this.run(`label => {
      const button = (${find})(label)
      button.scrollIntoView({ block: "nearest" })
      const box = button.getBoundingClientRect()
      return { x: box.x + box.width / 2, y: box.y + box.height / 2 }
    }`, label)
  }

  click_at(spot) {
    return Promise.all(["mousePressed", "mouseReleased"].map(type =>
      this.send("Input.dispatchMouseEvent", { type, ...spot, button: "left", clickCount: 1 })))
  }

  async click(label) { await this.click_at(await this.spot(label)) }

  turn_to(year) {
    return this.run(it => {
      const slider = document.querySelector("[aria-label=Year]")
      slider.value = it
      slider.dispatchEvent(new Event("input", { bubbles: true }))
    }, year)
  }
}

// Runs each case in a browser that has kept nothing, and then ends the script.
export async function run_cases(cases) {
  for (const [title, steps] of Object.entries(cases)) {
    const { browserContextId } = await send("Target.createBrowserContext")
    const { targetId } = await send("Target.createTarget", { url: "about:blank", browserContextId })
    const tab = new Tab((await send("Target.attachToTarget", { targetId, flatten: true })).sessionId)
    await tab.send("Emulation.setDeviceMetricsOverride", { width: 1280, height: 800, deviceScaleFactor: 1, mobile: false })
    try {
      await steps(tab)
      console.log(`ok: ${title}`)
    } catch (error) {
      console.log(`FAILED: ${title}\n${error.stack}`)
      process.exitCode = 1
    }

    await send("Target.disposeBrowserContext", { browserContextId })
  }

  const has_ended = new Promise(ended => chromium.on("exit", ended))
  chromium.kill()
  await has_ended
  server.close()
  rmSync(profile, { recursive: true, force: true, maxRetries: 10 })
}
