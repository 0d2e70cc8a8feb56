#!/usr/bin/env node
// Presses Back and Forward in the built site. A page test can't, since its browser loads the page
// afresh, where a real one brings it back as it was left.
import assert from "node:assert/strict"
import { spawn } from "node:child_process"
import { once } from "node:events"
import { mkdtempSync, rmSync } from "node:fs"
import { readFile } from "node:fs/promises"
import { createServer } from "node:http"
import { tmpdir } from "node:os"
import { extname, join } from "node:path"
import { setTimeout as sleep } from "node:timers/promises"

const types = { ".html": "text/html", ".js": "text/javascript", ".css": "text/css" }
const server = createServer(async (request, response) => {
  const path = new URL(request.url, "http://site").pathname.replace(/\/$/, "/index.html")
  const body = await readFile(join(process.env.SITE, path)).catch(() => "")
  response.setHeader("content-type", types[extname(path)] ?? "text/plain").end(body)
})
await once(server.listen(0, "127.0.0.1"), "listening")

const profile = mkdtempSync(join(tmpdir(), "back-"))
const chromium = spawn(
  process.env.CHROME_PATH ?? process.env.CHROME ?? "chromium",
  ["--headless", "--no-sandbox", "--remote-debugging-pipe", `--user-data-dir=${profile}`],
  { stdio: ["ignore", "ignore", "ignore", "pipe", "pipe"], timeout: 180_000 },
)

// Chromium's debugging protocol is JSON, with a zero after each message.
const awaiting = []
let unread = ""
chromium.stdio[4].setEncoding("utf8").on("data", text => {
  const messages = (unread + text).split("\0")
  unread = messages.pop()
  for (const message of messages.map(it => JSON.parse(it))) awaiting[message.id]?.(message.result)
})

let sessionId
const send = (method, params = {}) => new Promise(resolve => {
  const id = awaiting.push(resolve) - 1
  chromium.stdio[3].write(JSON.stringify({ id, method, params, sessionId }) + "\0")
})

const run = async expression =>
  (await send("Runtime.evaluate", { expression, returnByValue: true }))?.result.value
const screen = async () => await run("document.body.innerText") ?? ""

async function until(condition) {
  for (const end = Date.now() + 20_000; !await run(condition); await sleep(50)) {
    if (Date.now() > end) assert.fail(`${condition} never held, with this showing:\n${await screen()}`)
  }
}

const see = words => until(`document.body.innerText.includes("${words}")`)

async function click(label) {
  const button = `[...document.querySelectorAll("button")].find(it => it.innerText == "${label}")`
  await until(`!!${button}`)
  await run(`${button}.click()`)
}

async function sway() {
  await see("The clock starts when you do")
  await send("Input.dispatchKeyEvent", { type: "keyDown", code: "KeyD", key: "d" })
  await see("The more it shifts")
  await send("Input.dispatchKeyEvent", { type: "keyUp", code: "KeyD", key: "d" })
}

// Leaving and resuming cuts each look short.
async function answer(...numbers) {
  for (const number of numbers) {
    await sway()
    for (const label of ["Leave", `Resume at sighting ${number}`, "Fire the lasers"]) await click(label)
    await click(number == 9 ? "Surface" : "Next sighting")
  }
}

// Each page is marked, which shows that the very same one comes back.
async function visit(address) {
  await send("Page.navigate", { url: `http://127.0.0.1:${server.address().port}${address}` })
  await see("Practice")
  await run(`window.mark = "${address}"`)
}

async function go(steps, address) {
  await run(`history.go(${steps})`)
  await until(`window.mark == "${address}"`)
}

try {
  const { targetId } = await send("Target.createTarget", { url: "about:blank" })
  sessionId = (await send("Target.attachToTarget", { targetId, flatten: true })).sessionId
  await visit("/")
  await click("Dive")
  await answer(1, 2)

  await visit("/?from=link")
  await click("Resume at sighting 3")
  for (const label of ["Skip (2 left)", "Skip (1 left)"]) {
    await sway()
    await click(label)
  }
  await answer(3, 4, 5)

  await go(-1, "/")
  await click("Resume at sighting 6")
  await see("Sighting 6 of 9")
  assert.equal(await run(`document.querySelectorAll(".pips [class^=grade]").length`), 5)
  await sway()
  assert.doesNotMatch(await screen(), /Skip/)

  // That look has had its sway, so it's resumed at its guess.
  await go(1, "/?from=link")
  for (const label of ["Resume at sighting 6", "Fire the lasers", "Next sighting"]) await click(label)
  await answer(7, 8, 9)

  await go(-1, "/")
  await see("Dive again")
  assert.doesNotMatch(await screen(), /Resume|Sighting/)
  await click("Dive log")
  await see("FROM ONE DIVE")
} finally {
  sessionId = undefined
  send("Browser.close")
  await once(chromium, "exit")
  server.close()
  rmSync(profile, { recursive: true, force: true, maxRetries: 5 })
}
