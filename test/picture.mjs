#!/usr/bin/env node
// The picture comes back after the browser's graphics restart. This does to each canvas what a
// restart does. With --real-gpu it really restarts Chromium's GPU process, which is slow.
import assert from "node:assert/strict"
import { inChromium, sleep } from "./chromium.mjs"

const isReal = process.argv.includes("--real-gpu")
const gpuFlags = [
  "--use-angle=swiftshader", "--enable-unsafe-swiftshader", "--ignore-gpu-blocklist",
  "--enable-gpu-rasterization", "--enable-gpu", "--use-gl=angle",
]

// This runs in the page.
function watchCanvases() {
  const pens = new Set(), { getContext } = HTMLCanvasElement.prototype
  HTMLCanvasElement.prototype.getContext = function (...args) {
    const pen = getContext.apply(this, args)
    pens.add(pen)
    return pen
  }

  window.lostPens = () => [...pens].filter(pen => pen.isContextLost())
  window.lose = sparesScreen => {
    for (const pen of [...pens].filter(pen => !(sparesScreen && pen.canvas.isConnected))) {
      pen.isContextLost = () => true
      pen.canvas.dispatchEvent(new Event("contextlost"))
    }
  }

  window.restore = () => {
    for (const pen of lostPens()) {
      pen.reset()
      delete pen.isContextLost
      pen.canvas.dispatchEvent(new Event("contextrestored"))
    }
  }

  // The color of each square of 10 pixels.
  window.picture = async () => {
    await frame(0)
    const pen = new OffscreenCanvas(70, 50).getContext("2d")
    pen.imageSmoothingQuality = "high"
    pen.drawImage(document.querySelector("canvas"), 0, 0, 70, 50)
    return [...pen.getImageData(0, 0, 70, 50).data]
  }

  window.play = async seconds => {
    for (let i = 0; i < seconds * 4; i++) await frame(250)
  }
}

// How to get to each screen from the one before.
const tour = {
  "the title": () => play(1),
  "the countdown": async () => { await click("Rematch"); await play(1) },
  "the race": () => play(4),
  "the pause card": async () => { await play(1); await press("p") },
  "the race, carried on": async () => { await click("Carry on"); await play(1) },
  "the countdown, after R": async () => { await press("r"); await play(1) },
  "the end card": () => play(26),
  "the way out": async () => { await click("Lay a new course"); await play(6) },
  "the title again": async () => { await press("p"); await click("All nights") },
}

await inChromium(isReal ? gpuFlags : [], async ({ send, openTab }) => {
  // Returns the picture and the words on each screen, after `disturb` has had its turn there.
  async function takeTour(disturb) {
    const tab = await openTab(watchCanvases), sights = {}
    const features = [{ name: "prefers-reduced-motion", value: "reduce" }]
    await tab.send("Emulation.setEmulatedMedia", { features })
    for (const [screen, steps] of Object.entries(tour)) {
      await tab.run(steps)
      await disturb(tab, screen)
      sights[screen] = await tab.run(async () => [await picture(), textOf("main")])
    }

    return sights
  }

  // A pretended restart lasts for a second's frames.
  async function restartGraphics(tab) {
    await (isReal ? send("Browser.crashGpuProcess") : tab.run(() => lose()))
    while (await tab.run(() => lostPens().length) === 0) await sleep(10)
    if (!isReal) await tab.run(async () => { await play(1); restore() })
    while (await tab.run(() => lostPens().length) > 0) await sleep(10)
  }

  // After three crashes Chromium gives up on a GPU, and then shades things a little differently.
  const crashesOn = ["the race", "the pause card"]
  const disturbances = isReal ? {
    "a restart": (tab, screen) => crashesOn.includes(screen) && restartGraphics(tab),
  } : {
    "a restart": restartGraphics,
    "a restart that spares the screen": tab => tab.run(() => { lose(true); restore() }),
  }

  const usual = await takeTour(() => {})
  assert.match(usual["the end card"][1], /You21\.77 s/)
  assert.ok(new Set(usual["the race"][0]).size > 100, "the usual picture is blank")
  for (const [name, disturb] of Object.entries(disturbances)) {
    for (const [screen, [picture, words]] of Object.entries(await takeTour(disturb))) {
      const changed = picture.filter((level, i) => level !== usual[screen][0][i]).length
      assert.equal(changed, 0, `after ${name}, the picture of ${screen} isn't the usual one`)
      assert.equal(words, usual[screen][1], `after ${name}, ${screen} isn't where it was`)
    }
  }
})
