#!/usr/bin/env node
// The picture comes back after the browser's graphics restart. With --real-gpu, Chromium's GPU process
// is really restarted, which is slow. Otherwise this does to each canvas what a restart does.
import assert from "node:assert/strict"
import { inChromium, sleep } from "./chromium.mjs"

const isReal = process.argv.includes("--real-gpu")
const gpuFlags = [
  "--use-angle=swiftshader", "--enable-unsafe-swiftshader", "--ignore-gpu-blocklist",
  "--enable-gpu-rasterization", "--enable-gpu", "--use-gl=angle",
]

// This runs in the page.
function watchCanvases() {
  const pens = new Set(), { getContext } = HTMLCanvasElement.prototype
  HTMLCanvasElement.prototype.getContext = function (...args) {
    const pen = getContext.apply(this, args)
    pens.add(pen)
    return pen
  }

  window.lostPens = () => [...pens].filter(pen => pen.isContextLost())
  window.lose = () => {
    for (const pen of [...pens]) {
      pen.isContextLost = () => true
      pen.canvas.dispatchEvent(new Event("contextlost"))
    }
  }

  window.restore = () => {
    for (const pen of lostPens()) {
      pen.reset()
      delete pen.isContextLost
      pen.canvas.dispatchEvent(new Event("contextrestored"))
    }
  }

  // The color of each square of 10 pixels.
  window.picture = async () => {
    await frame(0)
    const pen = new OffscreenCanvas(70, 50).getContext("2d")
    pen.imageSmoothingQuality = "high"
    pen.drawImage(document.querySelector("canvas"), 0, 0, 70, 50)
    return [...pen.getImageData(0, 0, 70, 50).data]
  }

  window.play = async seconds => {
    for (let i = 0; i < seconds * 4; i++) await frame(250)
  }
}

await inChromium(isReal ? gpuFlags : [], async ({ send, openTab }) => {
  const tab = await openTab(watchCanvases)

  async function restartGraphics() {
    await (isReal ? send("Browser.crashGpuProcess") : tab.run(() => lose()))
    while (await tab.run(() => lostPens().length) === 0) await sleep(10)
    if (!isReal) await tab.run(() => restore())
    while (await tab.run(() => lostPens().length) > 0) await sleep(10)
  }

  async function checkRestart(screen) {
    const before = await tab.run(() => picture())
    await restartGraphics()
    const after = await tab.run(() => picture())
    const changed = before.filter((level, i) => level !== after[i]).length
    assert.equal(changed, 0, `the picture isn't as it was: ${screen}`)
  }

  await tab.run(async () => { await click("Rematch"); await play(6); await press("p") })
  await checkRestart("behind the pause card")
  await tab.run(async () => { await click("Carry on"); await play(21) })
  assert.equal(await tab.run(() => textOf(".standings .you")), "You21.77 s")
})
