#!/usr/bin/env node
// With a large default font, the daily's gauges are whole on a phone.
import assert from "node:assert/strict"
import { withTab } from "./support/chromium.mjs"
import { expectAllInSight } from "./support/layout.mjs"

await withTab(async tab => {
  await tab.setDefaultFont(24)
  await tab.begin("Daily")
  for (const font of [24, 20]) {
    for (const [width, height] of [[320, 568], [360, 640], [390, 844], [412, 915]]) {
      await expectAllInSight(tab, font, width, height)
      assert.equal(await tab.text(".flood p"), "Weighs 5, needs 6")
      assert.equal(await tab.run(() => getComputedStyle(document.documentElement).fontSize), `${font}px`)
    }
  }
})
