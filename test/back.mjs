#!/usr/bin/env node
// Back and Forward, where the browser has kept the earlier page alive.
import assert from "node:assert/strict"
import { readFileSync } from "node:fs"
import { run_cases } from "./lib/chromium.mjs"

const winning_floods = readFileSync(new URL("../site/src/rules/first_thaw_win.txt", import.meta.url), "utf8").trim()
const winning_link = `/?valley=first_thaw&floods=${winning_floods}`

// A page that was loaded afresh would pass these cases without trying them.
const mark_page = tab => tab.run(() => { window.is_marked = true })
const expect_same_page = async tab => assert.ok(await tab.run(() => window.is_marked), "the page was kept alive")

await run_cases({
  async "Back shows the game that was finished meanwhile, and P doesn't erase it"(tab) {
    await tab.visit("/")
    await mark_page(tab)
    await tab.visit("/?valley=173")
    await tab.click("1, First Thaw")
    await tab.until(() => document.querySelector(".briefing h2").innerText === "First Thaw")
    await tab.press("6")
    await tab.press("f")
    await tab.until(() => !!document.querySelector(".verdict"))
    await tab.go(-1)
    await tab.go(-1)
    await expect_same_page(tab)
    assert.equal(await tab.text(".verdict h2, .best"), "3 of 4 wishes granted | Your best is 3 of 4.")
    await tab.press("p")
    await tab.reload()
    assert.equal(await tab.text(".verdict h2"), "3 of 4 wishes granted")
    assert.equal(JSON.parse((await tab.kept())["game/first_thaw"]).floods, "0x6")
  },

  async "Back shows the link's game that replaced the keeper's own"(tab) {
    await tab.visit("/")
    await mark_page(tab)
    await tab.press("p")
    await tab.until(() => document.querySelector(".year").innerText >= "1903")
    await tab.press("p")
    await tab.visit(winning_link)
    await tab.turn_to(1920)
    await tab.click("Play on from 1920")
    await tab.click("Replace it")
    await tab.until(() => !!document.querySelector(".controls"))
    await tab.go(-1)
    await expect_same_page(tab)
    assert.equal(
      await tab.text(".year, .stored, .pace button:first-child, .tally"),
      "1920 | 12 units in the dam | Play | 4 of 4 villages at home",
    )
    assert.match(await tab.text(".borrowed"), /doesn't count toward your best/)
  },
})
