#!/usr/bin/env node
// Two windows are pressed at the same instant, and both changes are kept.
import { startBrowser } from "./chromium.mjs"

const isThorough = process.argv.includes("--thorough")
const browser = startBrowser("two windows")
const windows = [await browser.openWindow(), await browser.openWindow()]

// Each change has the presses that lead up to it, the one that makes it, and what then shows it.
const changes = {
  week: {
    make: "Next week",
    plant: "Juniper",
    shows: ["#leaf-count", "Week 23, 311 leaves so far"],
  },
  pinch: {
    lead: window => window.press("Older leaf", { times: 297 - 250 }),
    make: "Pinch it off",
    plant: "Olive",
    shows: ["#origin", "Rooted from leaf 250 of Juniper"],
  },
  giveAway: {
    lead: window => window.press("Clover").then(() => window.press("Give away")),
    make: "Give it away",
    shows: [".sill li:nth-child(2) small", "+ Sow a seed"],
  },
}

async function pressTogether(pair) {
  await windows[0].forgetGarden()
  await Promise.all(windows.map(async (window, i) => {
    await window.reload()
    await pair[i].lead?.(window)
  }))
  const at = Date.now() + 150
  await Promise.all(windows.map((window, i) => window.press(pair[i].make, { at })))
}

async function expectBothKept(...names) {
  console.log(names.join(" and "))
  const pair = names.map(name => changes[name])
  await pressTogether(pair)
  await Promise.all(windows.map(async window => {
    for (const change of pair) {
      if (change.plant) await window.press(change.plant)
      await window.shows(...change.shows)
    }
  }))
}

for (let attempt = 0; attempt < (isThorough ? 20 : 2); attempt++) {
  await expectBothKept("week", "pinch")
  await expectBothKept("week", "giveAway")
}

await browser.kill()
