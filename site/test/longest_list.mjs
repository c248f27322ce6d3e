#!/usr/bin/env node
// Opens "New wash" on the built page, with every wash but the one in play left midway.
import assert from "node:assert/strict"
import { withPage } from "./support/chromium.mjs"

const sheets = [{ lanes: ["stain"], runs: ["wwvs"] }, { lanes: [], runs: [] }, { lanes: [], runs: [] }]
const [game, ...set_aside] = ["delicates", "cottons", "boil", "eco"].flatMap(cycle =>
  Array.from({ length: 999 }, (_, i) => ({ cycle, number: i + 1, sheets })))

// This runs in the page. It presses a button, and returns what's then shown.
async function shownAfter(label) {
  return {
    ms: await player.press(label, () => player.waitFrames(2)),
    wash: document.querySelector(".wash-name").textContent,
    rows: [...document.querySelectorAll(".midway li p")].map(row => row.textContent),
    isStartInView: player.find("Start")?.getBoundingClientRect().bottom <= innerHeight,
  }
}

await withPage({ width: 390, height: 844, save: { game, set_aside } }, async inPage => {
  const opened = await inPage(shownAfter, "New wash")
  assert.equal(new Set(opened.rows).size, 3995)
  assert.equal(opened.rows.at(-1), "Eco wash, no. 999: 1 run")
  assert.ok(opened.isStartInView)

  const removed = await inPage(shownAfter, "Remove Delicates, no. 2")
  assert.deepEqual(removed.rows, opened.rows.slice(1))

  const carried = await inPage(shownAfter, "Carry on with Eco wash, no. 999")
  assert.equal(carried.wash, "Eco wash, no. 999")
  console.log(`New wash took ${opened.ms} ms, Remove ${removed.ms} ms and Carry on ${carried.ms} ms.`)
})
