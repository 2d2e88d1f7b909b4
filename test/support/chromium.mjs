// Drives the built site in Chromium, for what a page test can't do: reset the browser's graphics, or
// change its default font.
import { spawn } from "node:child_process"
import { once } from "node:events"
import { mkdtemp, readFile, rm } from "node:fs/promises"
import { createServer } from "node:http"
import { tmpdir } from "node:os"
import { extname, join } from "node:path"
import { setTimeout as sleep } from "node:timers/promises"

const contentTypes = { ".html": "text/html", ".js": "text/javascript", ".css": "text/css" }
const keyCodes = { Backspace: 8, Enter: 13, Escape: 27 }

// This runs in the page, before the game. As in a page test, it's 1 March 2027, random numbers
// repeat, and frames come only when they're asked for.
function takeOverTime() {
  const realNow = Date.now, offset = new Date(2027, 2, 1, 9) - realNow()
  Date.now = () => realNow() + offset

  let seed = 1
  crypto.getRandomValues = numbers => {
    const bytes = new Uint8Array(numbers.buffer, numbers.byteOffset, numbers.byteLength)
    for (const i of bytes.keys()) bytes[i] = (seed = (seed * 48271) % 2147483647) >> 8
    return numbers
  }

  const realFrame = requestAnimationFrame, waiting = []
  let now = 0
  window.requestAnimationFrame = callback => waiting.push(callback)
  window.runFrames = async (count, milliseconds) => {
    for (let i = 0; i < count; i++) {
      await new Promise(realFrame)
      now += milliseconds
      for (const callback of waiting.splice(0)) callback(now)
      await new Promise(done => setTimeout(done))
    }
  }
}

// So does this. It keeps every canvas's pen, and where the last frame's letters were painted. A
// stone is drawn with a radius of 30, and then scaled.
function watchPens() {
  window.pens = new Set()
  const getContext = HTMLCanvasElement.prototype.getContext
  HTMLCanvasElement.prototype.getContext = function (...args) {
    const pen = getContext.apply(this, args)
    pens.add(pen)
    return pen
  }

  const methods = CanvasRenderingContext2D.prototype, { drawImage, fillText } = methods
  methods.drawImage = function (...args) {
    window.letters = []
    drawImage.apply(this, args)
  }

  methods.fillText = function (letter, ...args) {
    const { a, b, e, f } = this.getTransform(), box = this.canvas.getBoundingClientRect()
    const scale = box.width / this.canvas.width
    const radius = 30 * Math.hypot(a, b) * scale
    letters.push({ letter, x: box.x + e * scale, y: box.y + f * scale, radius })
    fillText.call(this, letter, ...args)
  }
}

class Tab {
  constructor(send) { this.send = send }

  // Calls a function in the page. Its arguments and its result go as JSON.
  async run(work, ...args) {
    const expression = `(${work})(...${JSON.stringify(args)})`
    const { result, exceptionDetails } =
      await this.send("Runtime.evaluate", { expression, awaitPromise: true, returnByValue: true })
    if (exceptionDetails) throw new Error(result.description)
    return result.value
  }

  // With no milliseconds, the same moment is painted again.
  frames(count, milliseconds = 0) {
    return this.run((...args) => runFrames(...args), count, milliseconds)
  }

  async until(condition, ...args) {
    for (let tries = 0; !(await this.run(condition, ...args)); tries++) {
      if (tries > 1200) throw new Error(`this never came true: ${condition}`)
      await sleep(50)
      await this.run(() => window.runFrames?.(1, 0))
    }
  }

  async resize(width, height, deviceScaleFactor = 1) {
    const metrics = { width, height, deviceScaleFactor, mobile: false }
    await this.send("Emulation.setDeviceMetricsOverride", metrics)
    await this.until((w, h) => innerWidth == w && innerHeight == h, width, height)
  }

  setDefaultFont(size) { return this.send("Page.setFontSizes", { fontSizes: { standard: size } }) }

  setTouchScreen(enabled) { return this.send("Emulation.setTouchEmulationEnabled", { enabled }) }

  text(selector) { return this.run(it => document.querySelector(it).innerText, selector) }

  // The first of the buttons and labels whose text begins like this.
  async click(text) {
    await this.until(text => {
      const controls = [...document.querySelectorAll("button, label")]
      const control = controls.find(it => it.innerText.startsWith(text))
      control?.click()
      return control !== undefined
    }, text)
  }

  async press(key) {
    for (const type of ["keyDown", "keyUp"]) {
      await this.send("Input.dispatchKeyEvent", { type, key, windowsVirtualKeyCode: keyCodes[key] })
    }
  }

  async tap({ x, y }) {
    await this.send("Input.dispatchTouchEvent", { type: "touchStart", touchPoints: [{ x, y }] })
    await this.send("Input.dispatchTouchEvent", { type: "touchEnd", touchPoints: [] })
  }

  async begin(water) {
    await this.click(water)
    await this.click("Begin")
    await this.frames(2, 250)
  }
}

async function serve(request, response) {
  const path = new URL(request.url, "http://localhost").pathname.replace(/\/$/, "/index.html")
  const body = await readFile(join(process.env.SITE, path)).catch(() => null)
  response.writeHead(body ? 200 : 404, { "content-type": contentTypes[extname(path)] ?? "" })
  response.end(body)
}

// Returns a function that sends a DevTools command, and resolves to its reply.
function connect(chromium) {
  const [, , , commands, replies] = chromium.stdio, waiting = new Map()
  const gone = once(chromium, "close").then(() => ({ error: { message: "Chromium has closed" } }))
  let nextId = 1, unread = ""
  commands.on("error", () => {})
  replies.setEncoding("utf8").on("data", text => {
    const messages = (unread + text).split("\0")
    unread = messages.pop()
    for (const message of messages.map(it => JSON.parse(it))) waiting.get(message.id)?.(message)
  })

  return async (method, params = {}, sessionId = undefined) => {
    const id = nextId++
    commands.write(JSON.stringify({ id, method, params, sessionId }) + "\0")
    const { result, error } = await Promise.race([new Promise(done => waiting.set(id, done)), gone])
    if (error) throw new Error(`${method}: ${error.message}`)
    return result
  }
}

// Opens the title screen in a new browser, which is closed once `use` is done with the tab.
export async function withTab(use) {
  const server = createServer(serve).listen(0, "127.0.0.1")
  const profile = await mkdtemp(join(tmpdir(), "caddis-"))
  const flags = ["--headless", "--remote-debugging-pipe", `--user-data-dir=${profile}`]

  // Chromium's sandbox can't be had by root.
  if (process.getuid?.() === 0) flags.push("--no-sandbox")
  const chromium = spawn(process.env.CHROME_PATH ?? "chromium", flags, {
    stdio: ["ignore", "ignore", "ignore", "pipe", "pipe"],
  })

  const send = connect(chromium), closed = once(chromium, "close")
  try {
    const { targetId } = await send("Target.createTarget", { url: "about:blank" })
    const { sessionId } = await send("Target.attachToTarget", { targetId, flatten: true })
    const tab = new Tab((method, params) => send(method, params, sessionId))
    tab.resetGraphics = () => send("Browser.crashGpuProcess")
    await tab.send("Page.enable")
    await tab.send("Emulation.setFocusEmulationEnabled", { enabled: true })
    const source = `(${takeOverTime})(); (${watchPens})()`
    await tab.send("Page.addScriptToEvaluateOnNewDocument", { source })
    await tab.send("Page.navigate", { url: `http://127.0.0.1:${server.address().port}/` })
    await tab.until(() => document.querySelector(".title") !== null)
    await use(tab)
  } finally {
    // It may close before it has replied.
    await send("Browser.close").catch(() => {})
    await closed
    server.close()
    await rm(profile, { recursive: true, maxRetries: 5 })
  }
}
