#!/usr/bin/env node
// Opens "New wash" on the built page, with every wash but the one in play left midway.
import assert from "node:assert/strict"
import { withPage } from "./support/chromium.mjs"

// These two run in the page.

function prepare() {
  const sheets = [{ lanes: ["stain"], runs: ["wwvs"] }, { lanes: [], runs: [] }, { lanes: [], runs: [] }]
  const [game, ...set_aside] = ["delicates", "cottons", "boil", "eco"].flatMap(cycle =>
    Array.from({ length: 999 }, (_, i) => ({ cycle, number: i + 1, sheets })))
  localStorage.setItem("which-sock-ran", JSON.stringify({ game, set_aside }))
}

// Presses this button, and returns what's then shown.
async function press(label) {
  const frame = () => new Promise(requestAnimationFrame)
  const find = name => [...document.querySelectorAll("button")]
    .find(button => (button.ariaLabel ?? button.textContent) === name)
  while (!find(label)) await frame()
  const began = performance.now()
  find(label).click()
  await frame()
  await frame()
  return {
    ms: Math.round(performance.now() - began),
    wash: document.querySelector(".wash-name").textContent,
    rows: [...document.querySelectorAll(".midway li p")].map(row => row.textContent),
    isStartInView: find("Start")?.getBoundingClientRect().bottom <= innerHeight,
  }
}

await withPage({ width: 390, height: 844, prepare }, async inPage => {
  const opened = await inPage(press, "New wash")
  assert.equal(new Set(opened.rows).size, 3995)
  assert.equal(opened.rows.at(-1), "Eco wash, no. 999: 1 run")
  assert.ok(opened.isStartInView)

  const removed = await inPage(press, "Remove Delicates, no. 2")
  assert.deepEqual(removed.rows, opened.rows.slice(1))

  const carried = await inPage(press, "Carry on with Eco wash, no. 999")
  assert.equal(carried.wash, "Eco wash, no. 999")
  console.log(`New wash took ${opened.ms} ms, Remove ${removed.ms} ms and Carry on ${carried.ms} ms.`)
})
