#!/usr/bin/env node
// After the browser's graphics restart, the page has to look just as it did, with nothing touched.
// A page test can't restart them, so this drives Chromium through DevTools.
import { spawn } from "node:child_process"
import { once } from "node:events"
import { existsSync, mkdtempSync, readFileSync, rmSync, writeFileSync } from "node:fs"
import { createServer } from "node:http"
import { tmpdir } from "node:os"
import { extname, join } from "node:path"
import { setTimeout as sleep } from "node:timers/promises"

const { SITE, SKIP_FILE, CHROME, CHROME_PATH } = process.env

// Each has a saved game, and the buttons to press once it's open. Between them they have every phase
// and outlook, and the whole window is compared, so a canvas that's added later is covered too.
const stages = {
  "dusk": [game(0)],
  "a cloudy night": [game(2, { weather: "cloudy" })],
  "the chart in the night, zoomed in": [game(3), "Whole night", "Zoom in"],
  "the chart at dawn": [game(8)],
  "the horizon at dawn, behind a dialog": [game(8, { weather: "cloudy" }), "Whole night", "How to play"],
  "a picture with a shower picked out": [game(8, { is_developed: true }), "Zoom in", "Cepheids"],
}

function game(hours, rest) {
  const aims = Array(hours).fill({ azimuth: 150, altitude: 55 })
  const notebook = { labels: [], answers: [] }
  return { number: 3, difficulty: "quiet", weather: "clear", aims, notebook, is_developed: false, ...rest }
}

function skip(reason) {
  writeFileSync(SKIP_FILE, reason)
  process.exit(0)
}

const types = { ".html": "text/html", ".js": "text/javascript", ".css": "text/css", ".svg": "image/svg+xml" }
const server = createServer((request, response) => {
  const file = join(SITE, request.url === "/" ? "index.html" : new URL(request.url, "http://site").pathname)
  if (!existsSync(file)) return response.writeHead(404).end()
  response.writeHead(200, { "content-type": types[extname(file)] ?? "text/plain" }).end(readFileSync(file))
})
await once(server.listen(0, "127.0.0.1"), "listening")

// Only an accelerated canvas is lost, so these flags give it a GPU that's drawn in software.
const profile = mkdtempSync(join(tmpdir(), "graphics-restart-"))
const chromium = spawn(CHROME ?? CHROME_PATH ?? "chromium", [
  ...process.getuid?.() === 0 ? ["--no-sandbox"] : [],  // Its sandbox won't run as root.
  "--headless", "--remote-debugging-pipe", `--user-data-dir=${profile}`,
  "--force-prefers-reduced-motion", "--enable-gpu", "--enable-gpu-rasterization",
  "--ignore-gpu-blocklist", "--use-gl=angle", "--use-angle=swiftshader", "--enable-unsafe-swiftshader",
  "--disable-gpu-process-crash-limit", "--disable-domain-blocking-for-3d-apis",
], { stdio: ["ignore", "ignore", "ignore", "pipe", "pipe"] })
process.on("exit", () => {
  chromium.kill()
  rmSync(profile, { recursive: true, force: true, maxRetries: 10 })
})
setTimeout(() => { throw new Error("this took over five minutes") }, 300_000).unref()
await once(chromium, "spawn").catch(() => skip("Chromium wasn't found"))
chromium.once("exit", () => skip("Chromium wouldn't start"))

// Each of DevTools' messages ends with a zero byte.
let unread = "", lastId = 0
chromium.stdio[4].setEncoding("utf8").on("data", text => {
  const messages = (unread + text).split("\0")
  unread = messages.pop()
  for (const message of messages.map(text => JSON.parse(text))) chromium.emit(`reply ${message.id}`, message)
})

async function send(method, params, sessionId) {
  chromium.stdio[3].write(JSON.stringify({ id: ++lastId, method, params, sessionId }) + "\0")
  const [reply] = await once(chromium, `reply ${lastId}`)
  if (reply.error) throw new Error(`${method}: ${reply.error.message}`)
  return reply.result
}

const { targetId } = await send("Target.createTarget", { url: "about:blank" })
chromium.removeAllListeners("exit")
const { sessionId: tab } = await send("Target.attachToTarget", { targetId, flatten: true })
await send("Page.enable", {}, tab)
await send("Emulation.setDeviceMetricsOverride", { width: 1280, height: 800, deviceScaleFactor: 1, mobile: false }, tab)

async function evaluate(expression) {
  const params = { expression, returnByValue: true, awaitPromise: true }
  const { result, exceptionDetails } = await send("Runtime.evaluate", params, tab)
  if (exceptionDetails) throw new Error(result.description)
  return result.value
}

// Reading a canvas's own pixels could take it off the GPU.
async function screenshot() { return (await send("Page.captureScreenshot", {}, tab)).data }

// This runs in the page. Each of the two canvases may round a color differently when it's repainted.
async function areAlike(...pictures) {
  const [a, b] = await Promise.all(pictures.map(async picture => {
    const bitmap = await createImageBitmap(new Blob([Uint8Array.from(atob(picture), c => c.charCodeAt(0))]))
    const pen = new OffscreenCanvas(bitmap.width, bitmap.height).getContext("2d", { willReadFrequently: true })
    pen.drawImage(bitmap, 0, 0)
    return pen.getImageData(0, 0, bitmap.width, bitmap.height).data
  }))
  return a.length === b.length && a.every((level, at) => Math.abs(level - b[at]) <= 2)
}

async function becomesTrue(seconds, condition) {
  for (const end = Date.now() + 1000 * seconds; Date.now() < end; await sleep(200)) {
    if (await condition()) return true
  }

  return await condition()
}

// Returns the page's picture, once that has stopped changing.
async function open(saved, buttons) {
  const source = `
    localStorage.game = ${JSON.stringify(JSON.stringify(saved))}
    window.restored = 0
    addEventListener("contextrestored", () => restored++, true)`
  const { identifier } = await send("Page.addScriptToEvaluateOnNewDocument", { source }, tab)
  await send("Page.navigate", { url: `http://127.0.0.1:${server.address().port}/` }, tab)
  const isPainted = () => evaluate(`window.restored === 0 && document.querySelector("#sky")?.width > 300`)
  if (!await becomesTrue(60, isPainted)) throw new Error("the page didn't open")
  await send("Page.removeScriptToEvaluateOnNewDocument", { identifier }, tab)
  for (const label of buttons) {
    await evaluate(`[...document.querySelectorAll("button")]
      .find(button => (button.ariaLabel ?? button.innerText).trim() === "${label}").click()`)
  }

  let earlier, picture = await screenshot()
  while (picture !== earlier) {
    await sleep(700)
    ;[earlier, picture] = [picture, await screenshot()]
  }

  return picture
}

let restarts = 0
for (const [name, [saved, ...buttons]] of Object.entries(stages)) {
  const before = await open(saved, buttons)
  await send("Browser.crashGpuProcess")
  if (!await becomesTrue(30, () => evaluate(`restored >= document.querySelectorAll("canvas").length`))) {
    if (restarts === 0) skip("this Chromium didn't lose and restore its canvases")
    throw new Error(`the browser didn't restore the canvases of ${name}`)
  }

  restarts += 1
  if (!await becomesTrue(6, async () => evaluate(`(${areAlike})("${before}", "${await screenshot()}")`))) {
    console.error(`${name} didn't come back`)
    process.exitCode = 1
  }
}

await Promise.all([once(chromium, "exit"), send("Browser.close")])
process.exit()
