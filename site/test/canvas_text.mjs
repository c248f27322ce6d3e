#!/usr/bin/env node
// Reads the text on the bench's canvas, in both layouts, and then reads the spots as a player does:
// under a sample's name, and level with a figure. A page test can only see the canvas's pixels, so
// this listens to what the built page writes there.
import assert from "node:assert/strict"
import { withPage } from "./support/chromium.mjs"

// These three run in the page.

// Keeps each piece of text that's written on the bench, from one repainting to the next.
function prepare() {
  const pen = CanvasRenderingContext2D.prototype
  const { fillText, reset } = pen
  window.written = []
  pen.reset = function () {
    if (this.canvas.id === "paper") window.written = []
    reset.call(this)
  }
  pen.fillText = function (text, x, y) {
    const matrix = this.getTransform()
    const size = this.measureText(text)
    const from = matrix.transformPoint({ x: x - size.actualBoundingBoxLeft, y: y - size.actualBoundingBoxAscent })
    const to = matrix.transformPoint({ x: x + size.actualBoundingBoxRight, y: y + size.actualBoundingBoxDescent })
    const pixels = () => this.getImageData(from.x, from.y, to.x - from.x, to.y - from.y).data
    const before = pixels()
    fillText.call(this, text, x, y)
    const inked = pixels()
    const shows = () => pixels().every((value, i) => value === inked[i])
      && inked.some((value, i) => Math.abs(value - before[i]) > 80)
    const fits = from.x >= 0 && from.y >= 0 && to.x <= this.canvas.width && to.y <= this.canvas.height
    const center = matrix.transformPoint({ x, y })
    if (this.canvas.id === "paper") window.written.push({ text, x: center.x, y: center.y, fits, shows })
  }
}

// Presses these controls, and returns the text that can then be read on the canvas.
async function textAfter(...labels) {
  await player.waitUntil(() => window.written.length > 0)
  for (const label of labels) await player.press(label)
  return window.written.filter(piece => piece.fits && piece.shows()).map(({ text, x, y }) => ({ text, x, y }))
}

function colorsAt(places) {
  const pen = document.querySelector("#paper").getContext("2d")
  return places.map(({ x, y }) => [...pen.getImageData(x, y, 1, 1).data])
}

function hueOf([red, green, blue]) {
  if (Math.min(red, green, blue) > 160) return "paper"
  if (red > 190) return green > 150 ? "yellow" : "pink"
  if (red > 110) return "mixed"
  return blue > 170 ? "blue" : green > 130 ? "green" : "mixed"
}

async function spotsAt(inPage, places) {
  const hues = (await inPage(colorsAt, places)).map(hueOf)
  return places.flatMap((place, i) => hues[i] === "paper" ? [] : [`${hues[i]} ${place.name}`]).join("; ")
}

const isFigure = piece => /^\d+$/.test(piece.text)
const texts = pieces => pieces.map(piece => piece.text)
const words = pieces => texts(pieces.filter(piece => !isFigure(piece)))
const find = (pieces, text) => pieces.find(piece => piece.text === text)
const names = ["Stain", "Ankle sock", "Rugby sock", "Bed sock", "Bobble hat"]

async function readPleats(inPage, pieces, nameOffset) {
  const ruler = pieces.filter(isFigure)
  assert.deepEqual(texts(ruler), ["0", "1", "2", "3", "4", "5", "6", "7", "8", "9", "10"])
  const lanes = []
  for (const name of names) {
    const x = find(pieces, name).x - nameOffset
    lanes.push(await spotsAt(inPage, ruler.slice(1).map(({ text, y }) => ({ name: text, x, y: y - 5 }))))
  }
  return lanes
}

// A square's own figures are the ten that are written after its name. Those along its foot are level.
async function readSquares(inPage, pieces) {
  const squares = []
  for (const name of names) {
    const figures = pieces.slice(pieces.indexOf(find(pieces, name)) + 1).slice(0, 10)
    const foot = Math.max(...figures.map(figure => figure.y))
    const across = figures.filter(figure => figure.y > foot - 1)
    const up = figures.filter(figure => !across.includes(figure))
    for (const axis of [across, up]) assert.deepEqual(texts(axis), ["2", "4", "6", "8", "10"])
    const along = (axis, side, distance) => axis[0][side] + (axis[4][side] - axis[0][side]) * (distance - 2) / 8
    const places = []
    for (let first = 1; first <= 10; first++) {
      for (let second = 1; second <= 10; second++) {
        // This is just beside the crossing of two grid lines, which would darken the color.
        places.push({ name: `${first},${second}`, x: along(across, "x", first + 0.12), y: along(up, "y", second - 0.12) })
      }
    }
    squares.push(await spotsAt(inPage, places))
  }
  return squares
}

// In the wide layout a name is beside its picture, and so to the right of its lane's middle.
const layouts = [{ width: 1280, height: 900, nameOffset: 30 }, { width: 390, height: 800, nameOffset: 0 }]

for (const { width, height, nameOffset } of layouts) {
  await withPage({ width, height, prepare }, async inPage => {
    let pieces = await inPage(textAfter, "pure spirit")
    assert.deepEqual(words(pieces), ["pure spirit", "cm", "Pick things off the line", "to dab them here."])

    // Once the sheet is run, the trough names its blend and not the picker's.
    const second = "2 water + 1 vinegar + 1 spirit"
    pieces = await inPage(textAfter, ...names.map(name => `Dab ${name}`), "pure vinegar", "Run the sheet", second)
    assert.deepEqual(words(pieces), [...names, "pure vinegar", "cm"])
    assert.deepEqual(await readPleats(inPage, pieces, nameOffset), [
      "green 1; pink 6; mixed 8; yellow 10",
      "green 1; pink 8",
      "pink 6; pink 8",
      "green 1; blue 6; yellow 10",
      "green 1; blue 7; pink 8",
    ])

    pieces = await inPage(textAfter, "Turn it and run again", "pure water")
    const legend = ["→ First run, across", "pure vinegar", "↑ Second run, up", second]
    assert.deepEqual(words(pieces), [...names, ...legend])
    assert.deepEqual(texts(legend.map(text => find(pieces, text)).sort((a, b) => a.y - b.y)), legend)
    assert.deepEqual(await readSquares(inPage, pieces), [
      "green 1,3; pink 6,3; pink 8,4; blue 8,8; yellow 10,9",
      "green 1,3; pink 8,3",
      "pink 6,3; pink 8,4",
      "green 1,3; blue 6,8; yellow 10,7",
      "green 1,3; blue 7,9; pink 8,4",
    ])
  })
}
