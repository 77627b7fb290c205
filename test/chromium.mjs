// Opens the built site in Chromium, for what a page test can't do to a browser.
import { spawn } from "node:child_process"
import { once } from "node:events"
import { mkdtemp, readFile, rm } from "node:fs/promises"
import { createServer } from "node:http"
import { tmpdir } from "node:os"
import { extname, join } from "node:path"
import { setTimeout as sleep } from "node:timers/promises"

const types = { ".html": "text/html", ".js": "text/javascript", ".svg": "image/svg+xml" }

async function serve(beforeReply) {
  const server = createServer(async (request, response) => {
    const path = request.url === "/" ? "/index.html" : request.url
    await beforeReply(path)
    const body = await readFile(join(process.env.SITE, path)).catch(() => null)
    response.writeHead(body ? 200 : 404, { "content-type": types[extname(path)] ?? "text/plain" })
    response.end(body)
  })
  await once(server.listen(0, "127.0.0.1"), "listening")
  return server
}

// The DevTools protocol, over the two pipes that Chromium was started with.
function connect(browser) {
  const waiting = new Map()
  let nextId = 0, unread = ""
  browser.stdio[4].setEncoding("utf8").on("data", text => {
    const messages = (unread + text).split("\0")
    unread = messages.pop()
    for (const reply of messages.map(JSON.parse)) waiting.get(reply.id)?.(reply)
  })

  return (method, params, sessionId) => new Promise((resolve, reject) => {
    waiting.set(++nextId, ({ result, error }) => error ? reject(Error(error.message)) : resolve(result))
    browser.stdio[3].write(JSON.stringify({ id: nextId, method, params, sessionId }) + "\0")
  })
}

export async function until(what, condition) {
  for (const end = Date.now() + 60_000; !await condition(); await sleep(100)) {
    if (Date.now() > end) throw Error(`gave up waiting until ${what}`)
  }
}

// Calls `play` with a tab of 1280 by 800, whose canvases are drawn by a GPU in software.
export async function withTab(play, beforeReply = () => {}) {
  const server = await serve(beforeReply)
  const profile = await mkdtemp(join(tmpdir(), "hubcap-"))
  const browser = spawn(process.env.CHROME_PATH || process.env.CHROME || "chromium", [
    "--headless", "--remote-debugging-pipe", `--user-data-dir=${profile}`,
    "--force-prefers-reduced-motion", "--disable-background-networking",
    "--use-angle=swiftshader", "--enable-unsafe-swiftshader", "--ignore-gpu-blocklist",
    "--disable-gpu-process-crash-limit",
    ...process.getuid() === 0 ? ["--no-sandbox"] : [],  // Chromium has none for root.
  ], { stdio: ["ignore", "ignore", "ignore", "pipe", "pipe"], timeout: 600_000 })
  const exit = once(browser, "close")
  const toBrowser = connect(browser)

  try {
    const { targetId } = await toBrowser("Target.createTarget", { url: "about:blank" })
    const { sessionId } = await toBrowser("Target.attachToTarget", { targetId, flatten: true })
    const send = (method, params) => toBrowser(method, params, sessionId)
    const run = async expression => {
      const reply = await send("Runtime.evaluate", {
        expression, returnByValue: true, awaitPromise: true,
      })
      if (reply.exceptionDetails) throw Error(reply.result.description)
      return reply.result.value
    }

    // Opens the page with just these values in its storage.
    const load = async stored => {
      const site = `http://127.0.0.1:${server.address().port}`
      await send("Page.navigate", { url: `${site}/icon.svg` })
      await run("localStorage.clear()")
      for (const [key, value] of Object.entries(stored)) {
        await run(`localStorage.setItem("${key}", \`${JSON.stringify(value)}\`)`)
      }

      await send("Page.navigate", { url: site })
      await until("the page is up", () => run(`!!document.querySelector("#stage")`))
    }

    await send("Page.enable")
    await send("Emulation.setDeviceMetricsOverride", {
      width: 1280, height: 800, deviceScaleFactor: 1, mobile: false,
    })
    await play({ toBrowser, send, run, load })
  } finally {
    toBrowser("Browser.close")
    await exit
    server.close()
    await rm(profile, { recursive: true, maxRetries: 5 })
  }
}
