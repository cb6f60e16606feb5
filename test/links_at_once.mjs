#!/usr/bin/env node
// Opens five friends' links at once in the built site. A page test's tabs take turns, so only this
// meets the browser's real delay in telling one tab what another has stored.
import assert from "node:assert/strict"
import { spawn } from "node:child_process"
import { once } from "node:events"
import { mkdtemp, readFile, rm } from "node:fs/promises"
import { createServer } from "node:http"
import { tmpdir } from "node:os"
import { extname, join } from "node:path"
import { setTimeout as sleep } from "node:timers/promises"

const links = {
  Ada: "for-you-mtawscYXlt61l9LRWiS2KIBjVmtExvUsbfoG4W3p",
  Bo: "for-you-llK91UPKa6Xz9txusqorkcLv7qsrJcIu6wzEm_k",
  Cy: "for-you-sdkR56J-8NGT8pNoH8CcWvousUyQEySLlcsXgbg",
  Di: "for-you-TGoikeRXSC0n-amkxLBgOjSAB23WoxR8ySEDy6g",
  Ed: "for-you-QmuJIvvwJV9xHOyJizWsO2jYn6tQkYtWGTvaLqA",
}

const types = { ".html": "text/html", ".js": "text/javascript", ".svg": "image/svg+xml" }
const server = createServer(async (request, response) => {
  const body = await readFile(join(process.env.SITE, request.url)).catch(() => null)
  const type = types[extname(request.url)] ?? "text/plain"
  response.writeHead(body ? 200 : 404, { "content-type": type }).end(body)
})
await once(server.listen(0, "127.0.0.1"), "listening")

const profile = await mkdtemp(join(tmpdir(), "links-at-once-"))
const flags = ["--headless", "--remote-debugging-pipe", `--user-data-dir=${profile}`]
if (process.env.STET_NO_BROWSER_SANDBOX) flags.push("--no-sandbox")
const chromium = spawn(process.env.CHROME_PATH ?? "chromium", flags, {
  stdio: ["ignore", "ignore", "ignore", "pipe", "pipe"],
  signal: AbortSignal.timeout(300_000),
})

// Each message of the DevTools protocol is JSON, and ends with a zero byte.
const waiting = []
let unread = ""
chromium.stdio[4].setEncoding("utf8").on("data", text => {
  const messages = (unread + text).split("\0")
  unread = messages.pop()
  for (const message of messages.map(it => JSON.parse(it))) waiting[message.id]?.(message)
})

async function send(method, params = {}, sessionId) {
  chromium.stdio[3].write(JSON.stringify({ id: waiting.length, method, params, sessionId }) + "\0")
  return (await new Promise(resolve => waiting.push(resolve))).result
}

// Gives the tab once it shows a match for the selector.
async function openTab(fragment, selector) {
  const url = `http://127.0.0.1:${server.address().port}/index.html#${fragment}`
  const { targetId } = await send("Target.createTarget", { url })
  const { sessionId } = await send("Target.attachToTarget", { targetId, flatten: true })
  const run = async expression =>
    (await send("Runtime.evaluate", { expression, returnByValue: true }, sessionId))?.result.value
  const texts = css => run(`[...document.querySelectorAll("${css}")].map(it => it.textContent)`)
  while (!(await texts(selector))?.length) await sleep(50)
  return { run, texts, close: () => send("Target.closeTarget", { targetId }) }
}

try {
  for (const gap of [0, 50, 0]) {
    const earlier = await openTab("friends", ".friends")
    const tabs = await Promise.all(
      Object.values(links).map((link, i) => sleep(i * gap).then(() => openTab(link, ".board"))),
    )
    await sleep(2000)
    await Promise.all(tabs.map(tab => tab.close()))

    const later = await openTab("friends", ".friends")
    const senders = await later.texts(".sender")
    assert.deepEqual(senders.toSorted(), Object.keys(links))
    assert.deepEqual(await earlier.texts(".sender"), senders)
    assert.deepEqual(await later.texts(".warning"), [])
    await later.run("localStorage.clear()")
    await Promise.all([earlier.close(), later.close()])
  }
} finally {
  send("Browser.close")
  await once(chromium, "exit")
  server.close()
  await rm(profile, { recursive: true, maxRetries: 10 })
}
