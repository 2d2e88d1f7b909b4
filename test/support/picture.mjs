// Checks of what the canvas shows.
import assert from "node:assert/strict"

// Paints the present moment again, and returns the shades of pixels from all over the canvas.
export async function pictureIn(tab) {
  await tab.frames(2)
  return tab.run(() => {
    // The last row and column may be only partly on the stage, and then fill in over several frames.
    const canvas = document.querySelector("canvas")
    const [width, height] = [canvas.width - 1, canvas.height - 1]
    const pen = new OffscreenCanvas(width, height).getContext("2d", { willReadFrequently: true })
    pen.drawImage(canvas, 0, 0)
    return [...pen.getImageData(0, 0, width, height).data.filter((_, i) => i % 211 === 0)]
  })
}

export function expectSamePicture(before, after, when) {
  const changed = before.filter((shade, i) => shade !== after[i]).length
  assert.equal(changed, 0, `${when}, ${changed} of ${before.length} samples of the picture differ`)
}
