#!/usr/bin/env node
// Plays the built page with the browser's colors forced, light and then dark, and compares what's on
// the screen with the same game under no theme.
import assert from "node:assert/strict"
import { withPage } from "./support/chromium.mjs"

const scenes = {
  dabbed: ["Dab Stain", "Dab Ankle sock", "Dab Mitten", "Scarf: Ran", "Shorts: Clean"],
  run: ["2 water + 2 vinegar", "Run the sheet", "1 water + 3 vinegar"],
  picked: ["a spot"],
  turned: ["Turn it and run again", "pure vinegar"],
  hinted: ["Hint"],
  over: ["Bed sock: Ran", "Accuse", "Yes, accuse"],
}

const save = { game: { cycle: "eco", number: 1, sheets: Array(3).fill({ lanes: [], runs: [] }) } }

// These two run in the page.

async function setScene(labels) {
  const pickSpot = async () => {
    while (!document.querySelector(".diamond")) {
      document.querySelector("#paper").dispatchEvent(new KeyboardEvent("keydown", { key: "Enter", bubbles: true }))
      await player.waitFrames(4)
    }
  }
  for (const label of labels) await (label === "a spot" ? pickSpot() : player.press(label))
  await Promise.all(document.getAnimations().map(animation => animation.finished))
}

// Returns how the page looks: the pictures' pixels, each element's paint, and any faint words.
async function look(screenshot) {
  const image = await createImageBitmap(new Blob([Uint8Array.from(atob(screenshot), char => char.charCodeAt(0))]))
  const pen = new OffscreenCanvas(image.width, image.height).getContext("2d", { willReadFrequently: true })
  pen.drawImage(image, 0, 0)
  const pixels = (...box) => pen.getImageData(...box.map(Math.round)).data
  const meanColor = (...box) => {
    const data = pixels(...box)
    return [0, 1, 2].map(channel => data.reduce((sum, value, i) => sum + (i % 4 === channel) * value, 0) * 4 / data.length)
  }

  const elements = [...document.querySelectorAll("main *")]
  const nameOf = element => element.id || element.classList[0] || element.localName

  // Each has the mean colors of its bands, from top to bottom.
  const pictures = [...document.querySelectorAll("#paper, .dish, .glass, .dot")].map(element => {
    const { x, y, width, height } = element.getBoundingClientRect()
    // The edges and corners are left out, since the theme's own background is behind them.
    const [inset, count] = element.id === "paper" ? [0.01, 20] : [0.2, 2]
    const band = height * (1 - 2 * inset) / count
    const bands = Array.from({ length: count }, (_, i) =>
      meanColor(x + width * inset, y + height * inset + band * i, width * (1 - 2 * inset), band))
    return { name: nameOf(element), colors: bands.flat() }
  })

  // An element that has no words can only say something by its paint. So can a sign that's laid on it.
  const paints = elements.map(element => {
    if (/\p{L}/u.test(element.textContent) || element.closest("input, table")) return null
    const { backgroundColor, backgroundImage } = getComputedStyle(element)
    const sign = getComputedStyle(element, "::after")
    const paint = [
      backgroundColor.endsWith(", 0)") ? "" : backgroundColor,
      backgroundImage === "none" ? "" : backgroundImage,
      sign.content.length > 2 && sign.content !== "none" ? sign.color : "",
    ]
    return { name: nameOf(element), paint }
  })

  const contrastIn = ({ x, y, width, height }) => {
    const data = pixels(x, y + height * 0.2, width, height * 0.6)
    const light = i => [0.2126, 0.7152, 0.0722].reduce((sum, weight, j) => sum + weight * (data[i * 4 + j] / 255) ** 2.2, 0.05)
    const lights = Array.from({ length: data.length / 4 }, (_, i) => light(i))
    return Math.max(...lights) / Math.min(...lights)
  }
  const faint = elements
    .filter(element => element.checkVisibility() && !element.closest(".sr-only, :disabled"))
    .flatMap(element => [...element.childNodes].filter(node => node instanceof Text && /\w/.test(node.data)))
    .filter(node => {
      const range = new Range()
      range.selectNode(node)
      return [...range.getClientRects()].some(box => box.width > 5 && contrastIn(box) < 3)
    })

  return { pictures, paints, faint: faint.map(node => node.data) }
}

function play(theme) {
  return withPage({ width: 1280, height: 1400, save, theme }, async (inPage, screenshot) => {
    const seen = {}
    for (const [scene, labels] of Object.entries(scenes)) {
      await inPage(setScene, labels)
      seen[scene] = await inPage(look, await screenshot())
    }
    return seen
  })
}

// Text is smoothed differently under a theme, and a box may move by a fraction of a pixel.
const isAlike = (one, other) => one.colors.every((value, i) => Math.abs(value - other.colors[i]) < 25)

const plain = await play()
const faults = new Set()
for (const theme of ["light", "dark"]) {
  for (const [scene, { pictures, paints, faint }] of Object.entries(await play(theme))) {
    assert.equal(pictures.length, scene === "over" ? 1 : 1 + 15 + 3 + 16)
    for (const [i, picture] of pictures.entries()) {
      if (!isAlike(picture, plain[scene].pictures[i])) faults.add(`${theme}: ${picture.name} looks different`)
    }
    for (const [i, usual] of plain[scene].paints.entries()) {
      if (usual?.paint.some((part, j) => part && part !== paints[i].paint[j])) faults.add(`${theme}: ${usual.name} loses its paint`)
    }
    for (const words of faint) faults.add(`${theme}: "${words}" is too faint`)
  }
}

assert.deepEqual([...faults], [])
