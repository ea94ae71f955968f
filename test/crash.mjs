#!/usr/bin/env node
// A page test can't kill its browser, so this drives Chromium itself. It pins Canary, pauses for as
// many seconds as its argument says, pins two more, and kills the browser a second later.
import { spawn } from "node:child_process"
import { once } from "node:events"
import { mkdtempSync, readFileSync, rmSync } from "node:fs"
import { createServer } from "node:http"
import { tmpdir } from "node:os"
import { extname, join } from "node:path"
import { setTimeout as sleep } from "node:timers/promises"

// A browser that's still starting on a busy machine can take over a second to write anything.
const pauseSeconds = Number(process.argv[2] ?? 10)
const types = { ".html": "text/html", ".css": "text/css", ".js": "text/javascript" }
const profile = mkdtempSync(join(tmpdir(), "crash-"))

const server = createServer((request, response) => {
  const file = request.url == "/" ? "index.html" : request.url
  try {
    const body = readFileSync(join(process.env.SITE, file))
    response.writeHead(200, { "content-type": types[extname(file)] ?? "text/plain" }).end(body)
  } catch {
    response.writeHead(404).end()
  }
}).listen(0, "127.0.0.1").unref()
await once(server, "listening")

// Opens the page, takes the steps, and kills every process of the browser.
async function untilKilled(steps) {
  const browser = spawn(
    process.env.CHROME_PATH ?? process.env.CHROME ?? "chromium",
    [
      "--headless", "--no-sandbox", "--remote-debugging-pipe", "--window-size=1366,900",
      `--user-data-dir=${profile}`,
    ],
    {
      detached: true,
      stdio: ["ignore", "ignore", "ignore", "pipe", "pipe"],
      timeout: (pauseSeconds + 120) * 1000,
    },
  )

  const waiting = []
  let unread = ""
  browser.stdio[4].setEncoding("utf8").on("data", text => {
    const messages = (unread + text).split("\0")
    unread = messages.pop()
    for (const message of messages.map(it => JSON.parse(it))) waiting[message.id]?.(message.result)
  })

  const send = (method, params, sessionId) => new Promise(resolve => {
    const id = waiting.push(resolve) - 1
    browser.stdio[3].write(JSON.stringify({ id, method, params, sessionId }) + "\0")
  })

  try {
    const url = `http://127.0.0.1:${server.address().port}/`
    const { targetId } = await send("Target.createTarget", { url })
    const { sessionId } = await send("Target.attachToTarget", { targetId, flatten: true })
    return await steps(async expression =>
      (await send("Runtime.evaluate", { expression }, sessionId))?.result?.value)
  } finally {
    process.kill(-browser.pid, "SIGKILL")
    await once(browser, "close")
  }
}

async function within30Seconds(isDone) {
  for (let tries = 0; tries < 300; tries++) {
    if (await isDone()) return true
    await sleep(100)
  }

  return false
}

const layers = `[...document.querySelectorAll(".layer-name")].map(it => it.textContent).join(", ")`

async function pin(evaluate, title) {
  const press = `document.querySelector('[aria-label="Pin ${title}"]').click(), true`
  if (!await within30Seconds(() => evaluate(press))) throw Error(`There's no pin for ${title}.`)
}

try {
  await untilKilled(async evaluate => {
    await pin(evaluate, "Canary")
    await sleep(pauseSeconds * 1000)
    await pin(evaluate, "Primrose")
    await pin(evaluate, "Lapis")
    await sleep(1000)
  })

  await untilKilled(async evaluate => {
    const pinned = "Canary, Primrose, Lapis"
    const isWhole = await within30Seconds(async () => await evaluate(layers) == pinned)
    console.log(`The wall after the crash: ${await evaluate(layers) || "empty"}`)
    process.exitCode = isWhole ? 0 : 1
  })
} finally {
  server.close()
  rmSync(profile, { recursive: true, maxRetries: 5 })
}
