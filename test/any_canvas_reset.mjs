#!/usr/bin/env node
// A browser may lose any of the page's canvases, shown or not, and restores each in its own time.
// Whatever the order, once they're all back the picture is just what it was. This plays the
// browser's part, so that it can choose the order.
import { withTab } from "./support/chromium.mjs"
import { expectSamePicture, pictureIn } from "./support/picture.mjs"
import { below } from "./support/random.mjs"

function lose(index) {
  const pen = [...pens][index]
  pen.isContextLost = () => true
  pen.canvas.dispatchEvent(new Event("contextlost", { cancelable: true }))
}

// A canvas comes back blank, and with its pen as new.
function restore(index) {
  const pen = [...pens][index]
  delete pen.isContextLost
  pen.reset()
  pen.canvas.dispatchEvent(new Event("contextrestored"))
}

async function checkResets(tab, screen, ratio) {
  await tab.resize(390, 700, ratio)
  const before = await pictureIn(tab)
  for (let round = 0; round < 8; round++) {
    const count = await tab.run(() => pens.size), lost = new Set(), steps = []
    for (let step = 0; step < 3 || lost.size > 0; step++) {
      const index = step < 3 ? below(count) : [...lost][0]
      const change = lost.delete(index) ? restore : lose
      if (change === lose) lost.add(index)
      await tab.run(change, index)
      steps.push(`${change.name} ${index}`)

      const next = ["nothing", "nothing", "frame", "frame", "frame", "resize"][below(6)]
      if (next === "frame") await tab.frames(1)
      for (const width of next === "resize" ? [400, 390] : []) {
        await tab.resize(width, 700, ratio)
        await tab.frames(1)
      }

      steps.push(next)
    }

    expectSamePicture(before, await pictureIn(tab), `On the ${screen}, after ${steps.join(", ")}`)
  }
}

await withTab(async tab => {
  await checkResets(tab, "title", 1.25)
  await tab.begin("Daily")
  await checkResets(tab, "stream", 1)
  await tab.press("Escape")
  await checkResets(tab, "pause screen", 2)
})
