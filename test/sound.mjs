#!/usr/bin/env node
// Listens to the page's real audio output, which is rendered in step with its frames.
import assert from "node:assert/strict"
import { inChromium } from "./chromium.mjs"

// This runs in the page.
function record() {
  const rate = 8192, quarter = rate / 4, most = 1200
  const audio = new OfflineAudioContext(1, most * quarter, rate)
  window.AudioContext = function () { return audio }
  let quarters = 0, rendering

  // Lets a quarter of a second go by, which ends with a frame.
  window.pass = async () => {
    const reached = audio.suspend(++quarters / 4)
    if (rendering) audio.resume()
    else rendering = audio.startRendering()
    await reached
    await frame(250)
  }

  // Ends the recording, and gives the loudest moment of each quarter of a second.
  window.peaks = async () => {
    audio.resume()
    const samples = (await rendering).getChannelData(0).map(Math.abs)
    const peak = i => Math.max(...samples.subarray(i * quarter, (i + 1) * quarter))
    return Array.from({ length: quarters }, (_, i) => peak(i))
  }
}

// Anything fainter is the last ring of a note that's over.
const isHeard = peak => peak > 0.001

await inChromium([], async ({ openTab }) => {
  // Starts a rematch and clicks each button at its time. Returns when something was heard.
  async function timesHeard(seconds, clicks) {
    const tab = await openTab(record)
    const peaks = await tab.run(async (seconds, clicks) => {
      await click("Rematch")
      for (let now = 0; now < seconds; now += 0.25) {
        for (const [time, name] of clicks) {
          if (time === now) await (name.length === 1 ? press(name) : click(name))
        }

        await pass()
      }

      return peaks()
    }, seconds, clicks)

    await tab.run(() => localStorage.clear())
    return peaks.flatMap((peak, i) => isHeard(peak) ? [i / 4] : [])
  }

  // Each stops listening as the race begins, unless it never does.
  assert.deepEqual(await timesHeard(3, []), [0, 1, 2])
  assert.deepEqual(await timesHeard(5, [[0.5, "Mute"]]), [0])
  assert.deepEqual(await timesHeard(3, [[0.5, "Mute"], [1.5, "Mute"]]), [0, 2])
  assert.deepEqual(await timesHeard(7, [[0.5, "p"], [4.5, "Carry on"]]), [0, 5, 6])
  assert.deepEqual(await timesHeard(3.5, [[0.5, "r"]]), [0, 0.5, 1.5, 2.5])
  assert.deepEqual(await timesHeard(5, [[0.5, "p"], [0.5, "All nights"]]), [0])
})
