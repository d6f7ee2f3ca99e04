#!/usr/bin/env node
// Listens to the page's real audio output, which is rendered in step with its frames.
import assert from "node:assert/strict"
import { inChromium } from "./chromium.mjs"

// This runs in the page.
function listen() {
  if (window !== top) return
  localStorage.removeItem("muted")
  const rate = 8192, quarter = rate / 4, most = 1200
  const audio = new OfflineAudioContext(1, most * quarter, rate)
  window.AudioContext = function () { return audio }
  let quarters = 0, rendering

  // Nobody looks at the picture, and it's most of the work.
  CanvasRenderingContext2D.prototype.drawImage = () => {}

  // Lets a quarter of a second go by, which ends with `lastly` and a frame.
  window.pass = async lastly => {
    const reached = audio.suspend(++quarters / 4)
    if (rendering) audio.resume()
    else rendering = audio.startRendering()
    await reached
    await lastly?.()
    await frame(250)
  }

  window.use = name => name.length === 1 ? press(name) : click(name)
  window.isMuted = () => document.querySelector("[aria-label=Mute]").ariaPressed === "true"

  // A frame's storage is the page's, and the page hears of its writes as of another tab's.
  window.muteElsewhere = async () => {
    const other = document.body.appendChild(document.createElement("iframe"))
    const heard = new Promise(done => addEventListener("storage", done, { once: true }))
    other.contentWindow.localStorage.muted = !isMuted()
    await heard
    other.remove()
    await settle()
  }

  // Ends the recording, and gives the loudest moment of each quarter of a second.
  window.peaks = async () => {
    audio.resume()
    const samples = (await rendering).getChannelData(0).map(Math.abs)
    const peak = i => Math.max(...samples.subarray(i * quarter, (i + 1) * quarter))
    return Array.from({ length: quarters }, (_, i) => peak(i))
  }
}

// Anything fainter is the last ring of a note that's over.
const isHeard = peak => peak > 0.001

// The countdown beeps as each number appears, through a pause, a restart or Mute.
async function testBeepTimes(openTab) {
  // Starts a rematch and clicks each button at its time. Returns when something was heard.
  async function timesHeard(seconds, clicks) {
    const tab = await openTab(listen)
    const peaks = await tab.run(async (seconds, clicks) => {
      await click("Rematch")
      for (let now = 0; now < seconds; now += 0.25) {
        for (const [time, name] of clicks) {
          if (time === now) await use(name)
        }

        await pass()
      }

      return peaks()
    }, seconds, clicks)

    return peaks.flatMap((peak, i) => isHeard(peak) ? [i / 4] : [])
  }

  // Each stops listening as the race begins, unless it never does.
  assert.deepEqual(await timesHeard(3, []), [0, 1, 2])
  assert.deepEqual(await timesHeard(5, [[0.5, "Mute"]]), [0])
  assert.deepEqual(await timesHeard(3, [[0.5, "Mute"], [1.5, "Mute"]]), [0, 2])
  assert.deepEqual(await timesHeard(7, [[0.5, "p"], [4.5, "Carry on"]]), [0, 5, 6])
  assert.deepEqual(await timesHeard(3.5, [[0.5, "r"]]), [0, 0.5, 1.5, 2.5])
  assert.deepEqual(await timesHeard(5, [[0.5, "p"], [0.5, "All nights"]]), [0])
}

// However a countdown is interrupted, each number that appears unmuted has one beep, and nothing
// else is heard. A step is only taken while no beep is sounding.
async function testAnyCountdown(openTab) {
  const tab = await openTab(listen)
  const [due, loudness] = await tab.run(async () => {
    const due = []
    let seed = 1, shown = "", quartersLeft = 0
    while (due.length < 300) {
      seed = seed * 48271 % 2147483647
      const steps = textOf(".title") ? ["Rematch", "Mute"]
        : textOf("dialog") ? ["Carry on", "Restart", "All nights"] : ["p", "r", "Mute"]

      // Each step has one chance in ten. Otherwise none is taken, so that the countdown gets on.
      const roll = seed % 10, isQuiet = textOf(".headline") === shown
      const drawn = isQuiet && roll < steps.length ? steps[roll] : null

      // The race never begins, since it has other sounds.
      const step = quartersLeft === 1 ? "r" : drawn
      if (step) await use(step)
      if (["Rematch", "Restart", "r"].includes(step)) [shown, quartersLeft] = ["", 12]
      due.push(![shown, ""].includes(textOf(".headline")) && !isMuted())
      shown = textOf(".headline")
      await pass()
      if (shown && !textOf("dialog")) quartersLeft -= 1
    }

    return [due, await peaks()]
  })

  const oneBeep = loudness[due.indexOf(true)]
  assert.ok(isHeard(oneBeep) && due.filter(Boolean).length > 30, "too few beeps were tried")
  assert.deepEqual(loudness.map(peak => Math.round(peak / oneBeep)), due.map(Number),
    "the beeps don't follow the numbers")
}

// The game is muted for every other quarter of a second, through a way out and a whole race. So
// in one of these runs, each sound is muted a quarter of a second after it has begun.
async function testMuteIsSilent(openTab) {
  for (const isElsewhere of [false, true]) {
    const tab = await openTab(listen)
    const [muted, loudness] = await tab.run(async isElsewhere => {
      const muted = []
      async function flicker(seconds) {
        for (let i = 0; i < seconds * 4; i++) {
          muted.push(isMuted())
          await pass(isElsewhere ? muteElsewhere : () => click("Mute"))
        }
      }

      if (isElsewhere) await click("Mute")
      await click("Start night 1")
      await flicker(7)
      for (const step of ["p", "All nights", "Rematch"]) await use(step)
      await flicker(27)
      return [muted, await peaks()]
    }, isElsewhere)

    assert.equal(muted.filter(Boolean).length, muted.length / 2)
    assert.ok(loudness.some(isHeard), "nothing was heard at all")
    const noisy = loudness.flatMap((peak, i) => muted[i] && peak > 0 ? [i / 4] : [])
    assert.deepEqual(noisy, [], `a muted game made a sound at ${noisy.join(", ")} s`)
  }
}

await inChromium([], async ({ openTab }) => {
  await testBeepTimes(openTab)
  await testAnyCountdown(openTab)
  await testMuteIsSilent(openTab)
})
