#!/usr/bin/env node
// Presses Hint on the built page, with the sheets that took it longest in a search of 800,000.
import assert from "node:assert/strict"
import { withPage } from "./support/chromium.mjs"

const sheet = (names, ...runs) => ({ lanes: names.map(name => name === "stain" ? name : { garment: name }), runs })

const games = [
  { cycle: "eco", number: 145, sheets: [
    sheet(["stain", "bed_sock"]), sheet(["bobble_hat", "ankle_sock", "rugby_sock", "shorts"]), sheet(["stain", "bed_sock"], "wwvs"),
  ] },
  { cycle: "eco", number: 259, sheets: [
    sheet(["stain", "bobble_hat"], "wwws"), sheet(["ankle_sock", "bobble_hat"]), sheet(["stain"]),
  ] },
  { cycle: "boil", number: 698, sheets: [
    sheet(["stain"], "wwws"), sheet(["mitten", "ankle_sock", "rugby_sock", "stain", "bobble_hat"]), sheet(["stain"], "wwvv"),
  ] },
]

// This runs in the page.
async function askForHint(sheetIndex) {
  const frame = () => new Promise(requestAnimationFrame)
  const button = () => [...document.querySelectorAll("button")].find(button => button.textContent === "Hint")
  while (!button()) await frame()
  document.querySelectorAll("[role=tab]")[sheetIndex].click()
  await frame()
  const began = performance.now()
  button().click()
  while (!document.querySelector(".hint, .toast")) await frame()
  return { ms: Math.round(performance.now() - began), answer: document.querySelector(".hint, .toast").textContent }
}

for (const game of games) {
  const prepare = `() => localStorage.setItem("which-sock-ran", ${JSON.stringify(JSON.stringify({ game }))})`
  await withPage({ width: 1280, height: 800, prepare }, async inPage => {
    const { ms, answer } = await inPage(askForHint, 0)
    console.log(`In ${game.cycle} no. ${game.number}, Hint took ${ms} ms.`)
    assert.match(answer, /^(Run|Turn) this sheet in /)
    assert.ok(ms < 1000)
  })
}
