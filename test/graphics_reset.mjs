#!/usr/bin/env node
// The picture mends itself after Chromium really has lost its graphics, and the game goes on.
import assert from "node:assert/strict"
import { withTab } from "./support/chromium.mjs"
import { expectSamePicture, pictureIn } from "./support/picture.mjs"

async function resetGraphics(tab) {
  await tab.run(() => {
    window.isRestored = false
    document.querySelector("canvas").oncontextrestored = () => { window.isRestored = true }
  })

  await tab.resetGraphics()
  await tab.until(() => isRestored && ![...pens].some(pen => pen.isContextLost()))
}

// The drifting stones are painted last.
async function expectTrueTaps(tab, width) {
  const stones = await tab.run(() => letters.slice(-18))
  for (const stone of stones.filter(it => 20 < it.x && it.x < width - 20).slice(0, 3)) {
    await tab.tap(stone)
    assert.match(await tab.text("[role=status]"), new RegExp(`RE( \\+ )?${stone.letter}\\b`))
    await tab.press("Backspace")
  }
}

for (const [width, height, ratio] of [[390, 844, 3], [1280, 800, 1], [1280, 800, 1.25]]) {
  await withTab(async tab => {
    await tab.resize(width, height, ratio)
    await tab.begin("Pool")
    for (const key of ["e", "Enter"]) await tab.press(key)
    for (const isPaused of [true, false]) {
      await tab.frames(4, 250)
      const before = await pictureIn(tab)
      if (isPaused) await tab.press("Escape")
      await resetGraphics(tab)
      if (isPaused) await tab.click("Resume")

      expectSamePicture(before, await pictureIn(tab), `After a reset at a ratio of ${ratio}`)
      assert.match(await tab.text("[role=status]"), /turn SCARE into/)
      assert.equal(await tab.text(".score"), "24 points")
      await expectTrueTaps(tab, width)
    }
  })
}
