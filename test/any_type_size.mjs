#!/usr/bin/env node
// With any default font up to 24 pixels, in any window from 320 wide, nothing of the gauges, the
// advice or the buttons is past an edge, and the gauges leave the stones clear.
import assert from "node:assert/strict"
import { withTab } from "./support/chromium.mjs"
import { expectAllInSight } from "./support/layout.mjs"
import { below } from "./support/random.mjs"

// Small windows are drawn most often, since they're the tightest.
async function checkDrawnWindows(tab) {
  for (let round = 0; round < 60; round++) {
    const [width, height] = [1000, 700].map(range => 320 + below(1 + below(range)))
    await tab.setTouchScreen(below(2) === 0)
    await expectAllInSight(tab, 17 + below(8), width, height)
  }
}

await withTab(async tab => {
  await tab.begin("Pool")
  await checkDrawnWindows(tab)
})

// This has the most panels, the longest titles and figures, and long advice.
await withTab(async tab => {
  await tab.run(() => { Storage.prototype.setItem = () => { throw new Error("the storage is full") } })
  await tab.begin("Daily")
  for (const [letters, score] of [["ecrow", "104 points"], ["ded", "200 points"]]) {
    for (const key of [...letters, "Enter"]) await tab.press(key)
    await tab.until(async score => {
      await runFrames(4, 250)
      return document.querySelector(".score").innerText === score
    }, score)
  }

  for (const key of "zz") await tab.press(key)

  // The stones that were shed tumble away meanwhile.
  await tab.frames(16, 250)
  assert.equal(await tab.text(".unsaved"), "This game isn't being saved.")
  await checkDrawnWindows(tab)

  // A touch screen's text is larger still, and these are its tightest windows with three columns.
  await tab.setTouchScreen(true)
  for (const [font, width] of [[16, 621], [16, 680], [17, 659], [20, 776], [24, 931]]) {
    await expectAllInSight(tab, font, width, 900)
  }
})
