#!/usr/bin/env node
// Presses Hint on the built page, with the sheets that took it longest in a search of 800,000.
import assert from "node:assert/strict"
import { withPage } from "./support/chromium.mjs"

const sheet = (names, ...runs) => ({ lanes: names.map(name => name === "stain" ? name : { garment: name }), runs })

const games = [
  { cycle: "eco", number: 145, sheets: [
    sheet(["stain", "bed_sock"]), sheet(["bobble_hat", "ankle_sock", "rugby_sock", "shorts"]), sheet(["stain", "bed_sock"], "wwvs"),
  ] },
  { cycle: "eco", number: 259, sheets: [
    sheet(["stain", "bobble_hat"], "wwws"), sheet(["ankle_sock", "bobble_hat"]), sheet(["stain"]),
  ] },
  { cycle: "boil", number: 698, sheets: [
    sheet(["stain"], "wwws"), sheet(["mitten", "ankle_sock", "rugby_sock", "stain", "bobble_hat"]), sheet(["stain"], "wwvv"),
  ] },
]

// This runs in the page.
async function askForHint(sheetIndex) {
  await player.waitUntil(() => player.find("Hint"))
  await player.press(document.querySelectorAll("[role=tab]")[sheetIndex].textContent)
  const answer = () => document.querySelector(".hint, .toast")
  const ms = await player.press("Hint", () => player.waitUntil(answer))
  return { ms, answer: answer().textContent }
}

for (const game of games) {
  await withPage({ width: 1280, height: 800, save: { game } }, async inPage => {
    const { ms, answer } = await inPage(askForHint, 0)
    console.log(`In ${game.cycle} no. ${game.number}, Hint took ${ms} ms.`)
    assert.match(answer, /^(Run|Turn) this sheet in /)
    assert.ok(ms < 1000)
  })
}
