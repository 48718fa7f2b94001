#!/usr/bin/env node
// However a page was left, and whatever was kept meanwhile, Back and Forward show what a reload does.
import assert from "node:assert/strict"
import { run_cases } from "./lib/chromium.mjs"

const key = "game/first_thaw"
const games = { unfinished: { floods: "0x6", tick: 120 }, finished: { floods: "0x5", tick: 2000 } }

async function open_game(tab, game) {
  await tab.keep(key, game)
  await tab.reload()
}

const ways_to_leave = {
  async "running in a hurry"(tab) { await tab.press("f") },
  async "with the help open"(tab) { await tab.press("?") },
  async "asking whether to start again"(tab) {
    await tab.press("2")
    await tab.press("r")
  },
  async "at an early map of the atlas"(tab) {
    await open_game(tab, games.finished)
    await tab.turn_to(1910)
  },
}

// Each begins in First Thaw, and gives the steps through the history that return there.
const journeys = {
  async "Back from another page"(tab, leave) {
    await leave(tab)
    await tab.visit("/?valley=tangle")
    return -1
  },
  async "Forward from another page"(tab, leave) {
    await tab.visit("/?valley=first_thaw")
    await leave(tab)
    await tab.go(-1)
    return 1
  },
  async "Back to the same valley within a page"(tab, leave) {
    await tab.click("5, The Tangle")
    await tab.click("1, First Thaw")
    await leave(tab)
    return -2
  },
}

// This leaves out only a button's tip, which goes with the pointer or the focus.
const all_shown = tab => tab.text("header, main, dialog, [aria-pressed=true]")
const kept_meanwhile = [games.unfinished, games.finished, "unreadable"]

const cases = {}
for (const [i, [way, leave]] of Object.entries(ways_to_leave).entries()) {
  for (const [j, [journey, travel]] of Object.entries(journeys).entries()) {
    cases[`${journey}, ${way}`] = async tab => {
      await tab.visit("/")
      const steps = await travel(tab, leave)

      // A game that's still running is the one that was played last, so it's the one that's kept.
      const is_running = await tab.text(".pace button:first-child") === "Pause"
      if (!is_running) await tab.keep(key, kept_meanwhile[(i + j) % kept_meanwhile.length])
      const kept = await tab.kept()
      await tab.go(steps)
      if (!is_running) assert.deepEqual(await tab.kept(), kept)
      const shown = await all_shown(tab)
      await tab.reload()
      assert.equal(shown, await all_shown(tab))
    }
  }
}

await run_cases(cases)
