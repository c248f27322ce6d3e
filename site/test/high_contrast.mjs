#!/usr/bin/env node
// Plays the built page with the browser's colors forced, light and then dark, and compares what's on
// the screen with the same game under no theme.
import assert from "node:assert/strict"
import { withPage } from "./support/chromium.mjs"

const scenes = {
  run: ["Dab Stain", "Dab Ankle sock", "Dab Mitten", "2 water + 2 vinegar", "Run the sheet", "1 water + 3 vinegar"],
  turned: ["Turn it and run again"],
}

// These three run in the page.

function prepare() {
  const sheets = Array(3).fill({ lanes: [], runs: [] })
  localStorage.setItem("which-sock-ran", JSON.stringify({ game: { cycle: "eco", number: 1, sheets } }))
}

async function press(labels) {
  const frame = () => new Promise(requestAnimationFrame)
  const find = label => [...document.querySelectorAll("button, input")]
    .find(control => (control.ariaLabel ?? control.textContent) === label)
  for (const label of labels) {
    while (!find(label)) await frame()
    find(label).click()
    for (let i = 0; i < 4; i++) await frame()
  }
  await Promise.all(document.getAnimations().map(animation => animation.finished))
}

// Returns how each picture looks: the mean color of each of its bands, from top to bottom.
async function look(screenshot) {
  const image = await createImageBitmap(new Blob([Uint8Array.from(atob(screenshot), char => char.charCodeAt(0))]))
  const pen = new OffscreenCanvas(image.width, image.height).getContext("2d", { willReadFrequently: true })
  pen.drawImage(image, 0, 0)
  const meanColor = (...box) => {
    const { data } = pen.getImageData(...box.map(Math.round))
    return [0, 1, 2].map(channel => data.reduce((sum, value, i) => sum + (i % 4 === channel) * value, 0) * 4 / data.length)
  }

  return [...document.querySelectorAll("#paper, .dish, .glass, .dot")].map(element => {
    const { x, y, width, height } = element.getBoundingClientRect()
    // The edges and corners are left out, since the theme's own background is behind them.
    const [inset, count] = element.id === "paper" ? [0.01, 20] : [0.2, 2]
    const band = height * (1 - 2 * inset) / count
    const bands = Array.from({ length: count }, (_, i) =>
      meanColor(x + width * inset, y + height * inset + band * i, width * (1 - 2 * inset), band))
    return { name: element.id || element.classList[0], colors: bands.flat() }
  })
}

function play(theme) {
  return withPage({ width: 1280, height: 1400, prepare, theme }, async (inPage, screenshot) => {
    const seen = {}
    for (const [scene, labels] of Object.entries(scenes)) {
      await inPage(press, labels)
      seen[scene] = await inPage(look, await screenshot())
    }
    return seen
  })
}

// Text is smoothed differently under a theme, and a box may move by a fraction of a pixel.
const isAlike = (one, other) => one.colors.every((value, i) => Math.abs(value - other.colors[i]) < 25)

const plain = await play()
const faults = new Set()
for (const theme of ["light", "dark"]) {
  for (const [scene, pictures] of Object.entries(await play(theme))) {
    assert.equal(pictures.length, 1 + 15 + 3 + 16)
    for (const [i, picture] of pictures.entries()) {
      if (!isAlike(picture, plain[scene][i])) faults.add(`${theme}, ${scene}: ${picture.name} looks different`)
    }
  }
}

assert.deepEqual([...faults], [])
