#!/usr/bin/env node
// A valley that's slow to open holds the page up, so a second click is heard long after it's made.
import assert from "node:assert/strict"
import { run_cases, sleep } from "./lib/chromium.mjs"

const cases = {}
for (const gap_ms of [120, 400, 800]) {
  cases[`a click ${gap_ms} ms after the first, while the valley opens, erases nothing`] = async tab => {
    await tab.visit("/?valley=tangle")
    await tab.keep("game/first_thaw", { floods: "0x6", tick: 2000 })
    const kept = await tab.kept()
    const spot = await tab.spot("1, First Thaw")
    await tab.send("Emulation.setCPUThrottlingRate", { rate: 10 })

    // The clicks are dated, so that the gap is the same on a busy machine.
    const began = Date.now()
    const first = tab.click_at({ ...spot, timestamp: began / 1000 })
    await sleep(gap_ms)
    await Promise.all([first, tab.click_at({ ...spot, timestamp: (began + gap_ms) / 1000 })])
    await tab.settled()
    await sleep(500)
    assert.equal(await tab.text(".verdict h2"), "3 of 4 wishes granted")
    assert.deepEqual(await tab.kept(), kept)
  }
}

await run_cases(cases)
