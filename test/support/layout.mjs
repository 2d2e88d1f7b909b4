// Checks of where things are in the window.
import assert from "node:assert/strict"

// This runs in the page, and returns what's wrong with it.
function findFaults() {
  const faults = [], root = document.documentElement
  const all = selector => [...document.querySelectorAll(selector)]
  const boxOf = element => element.getBoundingClientRect()
  const nameOf = element => element.innerText?.replace(/\s+/g, " ") || "an icon"
  const isWithin = (box, left, right) => left - 0.5 <= box.left && box.right <= right + 0.5
  const overlap = (a, b) =>
    a.left < b.right - 0.5 && b.left < a.right - 0.5 && a.top < b.bottom && b.top < a.bottom

  if (root.scrollWidth > root.clientWidth) faults.push("the page scrolls sideways")
  if (all(".anchors svg").filter(it => boxOf(it).width > 8).length !== 3) {
    faults.push("there aren't three anchors")
  }

  for (const element of all("header *, footer *")) {
    if (!isWithin(boxOf(element), 0, root.clientWidth)) faults.push(`${nameOf(element)} is cut off`)
  }

  const panels = all("header .panel")
  for (const [i, panel] of panels.entries()) {
    const box = boxOf(panel)
    if (panel.scrollWidth > panel.clientWidth) faults.push(`${nameOf(panel)} spills out`)
    if (panels.slice(0, i).some(other => overlap(box, boxOf(other)))) {
      faults.push(`${nameOf(panel)} covers another panel`)
    }

    if (letters.some(stone => stone.y - stone.radius < box.bottom)) {
      faults.push(`${nameOf(panel)} covers a stone`)
    }
  }

  // The drifting stones are painted last, and one that's new is still swelling. The others are no
  // smaller than the usual type can make them, in the narrowest window with a scroll bar.
  if (letters.slice(-10).every(stone => stone.radius < 8.5)) faults.push("the gravel is squeezed")
  return [...new Set(faults)]
}

export async function expectAllInSight(tab, font, width, height) {
  await tab.setDefaultFont(font)
  await tab.resize(width, height)

  // That's long enough for the case to settle in its place, and for stirred gravel to swell.
  await tab.frames(4, 250)
  const faults = await tab.run(findFaults)
  assert.ok(faults.length === 0, `With ${font} pixels in ${width} by ${height}: ${faults.join(", ")}`)
}
