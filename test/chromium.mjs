// What the scripts share. They show what a page test can't: the sound, and a GPU that restarts.
import { spawn } from "node:child_process"
import { existsSync, mkdtempSync, readFileSync, rmSync } from "node:fs"
import { createServer } from "node:http"
import { tmpdir } from "node:os"
import { extname, join } from "node:path"

// Night 1 with right held all the way out, and a record of 9.94 s, as an older release kept it.
const straightCourse = "hdhdB2S/edjG1+9IYSBjb3Vyc2WiAtt9Yc0ZSgHgGcYEYuIAAAAAAADwv+IAAAAAAAAA"
  + "AMDAkBniA6EC231hzRmTCWLiAAAAAAAA8D/iAAAAAAAAAACHS/vz"

// This runs in the page. A frame comes only when it's asked for, so a slow machine changes nothing.
function holdFrames() {
  let now = 0, waiting = []
  window.requestAnimationFrame = callback => waiting.push(callback)
  window.settle = () => new Promise(done => {
    const channel = new MessageChannel()
    channel.port1.onmessage = done
    channel.port2.postMessage("")
  })

  window.frame = async ms => {
    now += ms
    for (const callback of waiting.splice(0)) callback(now)
    await settle()
  }

  window.textOf = selector => document.querySelector(selector)?.textContent ?? ""
  window.click = name => {
    const isNamed = button => (button.ariaLabel ?? button.textContent).startsWith(name)
    Array.from(document.querySelectorAll("button")).find(isNamed).click()
    return settle()
  }

  window.press = key => {
    const event = { key, code: `Key${key.toUpperCase()}`, bubbles: true }
    const target = document.querySelector("dialog") ?? document.querySelector("main")
    for (const type of ["keydown", "keyup"]) target.dispatchEvent(new KeyboardEvent(type, event))
    return settle()
  }
}

function serve(folder) {
  const types = { ".html": "text/html", ".js": "text/javascript", ".css": "text/css" }
  const server = createServer((request, response) => {
    const file = join(folder, request.url === "/" ? "index.html" : request.url)
    if (!existsSync(file)) return response.writeHead(404).end()
    response.writeHead(200, { "content-type": types[extname(file)] ?? "" }).end(readFileSync(file))
  })

  return new Promise(done => server.listen(0, "127.0.0.1", () => done(server)))
}

// Gives a function that sends a DevTools command, and waits for its answer.
function connect(chromium) {
  const asked = []
  let unread = ""
  chromium.stdio[4].setEncoding("utf8").on("data", text => {
    const messages = (unread + text).split("\0")
    unread = messages.pop()
    for (const { id, result, error } of messages.map(message => JSON.parse(message))) {
      if (error) asked[id].reject(new Error(error.message))
      else asked[id]?.resolve(result)
    }
  })

  return (method, params = {}, sessionId) => new Promise((resolve, reject) => {
    const id = asked.push({ resolve, reject }) - 1
    chromium.stdio[3].write(JSON.stringify({ id, method, params, sessionId }) + "\0")
  })
}

// Opens the title screen in a small window, with the straight course kept. `prepare` runs first.
async function openTab(send, address, prepare = () => {}) {
  const { targetId } = await send("Target.createTarget", { url: "about:blank", newWindow: true })
  const { sessionId } = await send("Target.attachToTarget", { targetId, flatten: true })
  const tab = {
    send: (method, params) => send(method, params, sessionId),

    // Calls a function in the page.
    async run(code, ...args) {
      const expression = `(${code})(...${JSON.stringify(args)})`
      const { result, exceptionDetails } =
        await tab.send("Runtime.evaluate", { expression, awaitPromise: true, returnByValue: true })
      if (exceptionDetails) throw new Error(result.description)
      return result.value
    },
  }

  await tab.send("Page.enable")
  await tab.send("Emulation.setFocusEmulationEnabled", { enabled: true })
  await tab.send("Emulation.setDeviceMetricsOverride",
    { width: 700, height: 500, deviceScaleFactor: 1, mobile: false })
  await tab.send("Page.addScriptToEvaluateOnNewDocument", {
    source: `localStorage["course/first"] = "${straightCourse}"; (${holdFrames})(); (${prepare})()`,
  })

  await tab.send("Page.navigate", { url: address })
  while (!await tab.run(() => document.querySelector(".rematch") !== null)) await sleep(50)
  await tab.run(() => frame(0))
  return tab
}

export const sleep = ms => new Promise(done => setTimeout(done, ms))

// Serves the built site to a new Chromium, for as long as `steps` takes.
export async function inChromium(flags, steps) {
  const server = await serve(process.env.SITE)
  const profile = mkdtempSync(join(tmpdir(), "stink-"))
  const basics = ["--headless", "--no-sandbox", "--remote-debugging-pipe"]
  const chromium = spawn(
    process.env.CHROME_PATH ?? "chromium",
    [...basics, `--user-data-dir=${profile}`, ...flags],
    { stdio: ["ignore", "ignore", "ignore", "pipe", "pipe"], timeout: 300_000 },
  )

  const exit = new Promise(done => chromium.on("exit", done))
  const send = connect(chromium), address = `http://127.0.0.1:${server.address().port}/`
  try {
    await Promise.race([
      steps({ send, openTab: prepare => openTab(send, address, prepare) }),
      exit.then(() => { throw new Error("Chromium stopped early") }),
    ])
  } finally {
    if (chromium.exitCode === null && !chromium.killed) send("Browser.close")
    await exit
    server.close()
    rmSync(profile, { recursive: true, force: true, maxRetries: 5 })
  }
}
