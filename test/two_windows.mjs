#!/usr/bin/env node
// Two windows are pressed at the same instant. Both changes are kept, unless one makes the other
// impossible, and that window then says so. With --thorough, it tries every pair of changes.
import { becomes, newAddress, startBrowser } from "./chromium.mjs"

const isThorough = process.argv.includes("--thorough")
const browser = startBrowser("two windows")
const windows = [await browser.openWindow(), await browser.openWindow()]

const pressed = ".segmented [aria-pressed=true]"

// Each change has the presses that lead up to it and the one that makes it. If it's kept, then with
// `plant` chosen, what `shows` selects has that text in it. Without one, any plant will do.
const changes = {
  week: {
    make: "Next week",
    plant: "Juniper",
    shows: ["#leaf-count", "Week 23, 311 leaves so far"],
  },
  pinch: {
    lead: [["Older leaf", { times: 297 - 250 }]],
    make: "Pinch it off",
    shows: ["#origin", "Rooted from leaf 250 of Juniper"],
  },
  giveAway: {
    lead: ["Clover", "Give away"],
    make: "Give it away",
    shows: [".pot strong", "Clover"],
    isGone: true,
  },
  root: {
    lead: ["Root a fallen leaf"],
    make: "Root this leaf",
    shows: ["#origin", "Rooted from leaf 205 of Juniper"],
  },
  sow: {
    lead: ["Sow a seed in pot 5"],
    make: "Sow seed 1",
    shows: ["#origin", "From a shop's packet"],
  },
  cross: {
    lead: ["Cross with another", "LadderBud"],
    make: "Sow seed 1",
    shows: ["#origin", "A seedling of Juniper and Ladder"],
  },
  growAgain: {
    lead: ["Almanac", "Recipe for Two ranks"],
    make: "Grow it again",
    shows: ["#origin", "Grown again from Ladder's recipe"],
  },
  water: { lead: ["Ladder"], make: "Sparse", plant: "Ladder", shows: [pressed, "Sparse"] },
  light: { lead: ["Ladder"], make: "Shade", plant: "Ladder", shows: [pressed, "Shade"] },
  rename: { lead: ["Button"], type: "Toggle", shows: [".pot strong", "Toggle"] },
}

async function pressTogether(pair) {
  const address = await newAddress()
  await Promise.all(windows.map(async (window, i) => {
    await window.visit(address)
    for (const step of pair[i].lead ?? []) await window.press(...[step].flat())
  }))
  const at = Date.now() + 150
  await Promise.all(pair.map(({ make, type }, i) => {
    return type ? windows[i].type("Name", type, { at }) : windows[i].press(make, { at })
  }))
}

function isKept(window, change) {
  return window.run(async ({ plant, shows: [selector, text], isGone }) => {
    let isShown = false
    for (const pot of document.querySelectorAll(".pot:not(.vacant)")) {
      if (plant && !pot.textContent.startsWith(plant)) continue
      await pot.click()
      isShown ||= [...document.querySelectorAll(selector)].some(it => it.textContent === text)
    }
    return isShown !== Boolean(isGone)
  }, change)
}

async function expectBothKept(...names) {
  await pressTogether(names.map(name => changes[name]))
  for (const window of windows) {
    for (const name of names) {
      await becomes(`Of ${names}, "${name} is kept"`, () => isKept(window, changes[name]), true)
    }
  }
}

const warnings = () => Promise.all(windows.map(it => it.text(".toast[data-kind=warning]")))

// The same leaf can't give two cuttings.
async function expectOneRefused(name) {
  await pressTogether([changes[name], changes[name]])
  await becomes("Windows that warn", async () => (await warnings()).filter(Boolean).length, 1)
  for (const window of windows) {
    await window.shows(".pot strong", "Juniper | Clover | Button | Ladder | Olive")
  }
}

const names = Object.keys(changes)
for (const [i, name] of names.entries()) {
  for (const other of names.slice(i + 1, isThorough ? names.length : i + 2)) {
    await expectBothKept(name, other)
  }
}

for (let attempt = 0; attempt < (isThorough ? 20 : 1); attempt++) {
  await expectBothKept("week", "pinch")
  await expectBothKept("week", "giveAway")
}

await expectOneRefused("pinch")
await expectOneRefused("root")
await browser.kill()
