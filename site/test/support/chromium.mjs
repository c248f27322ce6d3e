// Serves the built site on the loopback address, and opens it in Chromium.
import { spawn } from "node:child_process"
import { once } from "node:events"
import { mkdtemp, readFile, rm } from "node:fs/promises"
import { createServer } from "node:http"
import { tmpdir } from "node:os"
import { extname, join } from "node:path"
import { addPlayer, storeSave } from "./player.mjs"

const types = { ".html": "text/html", ".js": "text/javascript", ".svg": "image/svg+xml" }

async function serve(folder) {
  const server = createServer(async (request, response) => {
    const { pathname } = new URL(request.url, "http://127.0.0.1")
    const file = join(folder, pathname === "/" ? "index.html" : pathname)
    const body = await readFile(file).catch(() => null)
    response.writeHead(body ? 200 : 404, { "content-type": types[extname(file)] ?? "text/plain" })
    response.end(body)
  })
  await once(server.listen(0, "127.0.0.1"), "listening")
  return server
}

// Returns a function that sends one command of the DevTools protocol, and waits for its answer.
function connect(browser) {
  const waiting = new Map()
  let lastId = 0
  let unread = ""
  browser.stdio[4].setEncoding("utf8").on("data", chunk => {
    const messages = (unread + chunk).split("\0")
    unread = messages.pop()
    for (const { id, result, error } of messages.map(message => JSON.parse(message))) {
      if (error) waiting.get(id)?.reject(new Error(error.message))
      else waiting.get(id)?.resolve(result)
    }
  })
  browser.on("exit", () => waiting.forEach(({ reject }) => reject(new Error("Chromium stopped"))))
  return (method, params, sessionId) => new Promise((resolve, reject) => {
    waiting.set(++lastId, { resolve, reject })
    browser.stdio[3].write(JSON.stringify({ id: lastId, method, params, sessionId }) + "\0")
  })
}

// The text of a call, for the page to run.
const sourceOf = (code, ...values) => `(${code})(...${JSON.stringify(values)})`

// Calls `use` with a function that runs a function in the page, and one that returns a screenshot
// as a PNG in base64. The page starts with the `save`, if there is one, and `prepare` runs in it
// before its own script. It's asked for less motion, so a run's result is shown at once. A `theme`
// of "light" or "dark" forces its colors.
export async function withPage({ width, height, save, prepare, theme }, use) {
  const server = await serve(process.env.SITE)
  const profile = await mkdtemp(join(tmpdir(), "which-sock-ran-"))
  const flags = ["--headless", "--remote-debugging-pipe", `--user-data-dir=${profile}`]
  if (process.env.STET_NO_BROWSER_SANDBOX === "1") flags.push("--no-sandbox")
  const browser = spawn(process.env.CHROME_PATH || process.env.CHROME || "chromium", flags, {
    stdio: ["ignore", "ignore", "ignore", "pipe", "pipe"],
    timeout: 180_000,
  })
  const exited = once(browser, "exit")
  const send = connect(browser)
  try {
    const { targetId } = await send("Target.createTarget", { url: "about:blank" })
    const { sessionId } = await send("Target.attachToTarget", { targetId, flatten: true })
    const tell = (method, params) => send(method, params, sessionId)
    await tell("Page.enable")
    const runFirst = (...call) => tell("Page.addScriptToEvaluateOnNewDocument", { source: sourceOf(...call) })
    await runFirst(addPlayer)
    if (save) await runFirst(storeSave, save)
    if (prepare) await runFirst(prepare)
    await tell("Emulation.setDeviceMetricsOverride", { width, height, deviceScaleFactor: 1, mobile: false })
    const features = [{ name: "prefers-reduced-motion", value: "reduce" }]
    if (theme) features.push({ name: "forced-colors", value: "active" }, { name: "prefers-color-scheme", value: theme })
    await tell("Emulation.setEmulatedMedia", { features })
    await tell("Page.navigate", { url: `http://127.0.0.1:${server.address().port}/` })
    const inPage = async (code, ...values) => {
      const expression = sourceOf(code, ...values)
      const answer = await tell("Runtime.evaluate", { expression, awaitPromise: true, returnByValue: true })
      if (answer.exceptionDetails) throw new Error(answer.exceptionDetails.exception.description)
      return answer.result.value
    }
    return await use(inPage, async () => (await tell("Page.captureScreenshot")).data)
  } finally {
    browser.kill()
    await exited
    server.close()
    await rm(profile, { recursive: true, force: true, maxRetries: 10 })
  }
}
