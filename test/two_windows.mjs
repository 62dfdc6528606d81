#!/usr/bin/env node
// Two windows are pressed at the same instant. Both changes are kept, unless one makes the other
// impossible, and that window then says so. With --thorough, it tries every pair of changes. It
// also tries three windows at once, and a double press in one.
import assert from "node:assert/strict"
import { becomes, newAddress, startBrowser } from "./chromium.mjs"

const isThorough = process.argv.includes("--thorough")
const browser = startBrowser("two windows")
const windows = [await browser.openWindow(), await browser.openWindow()]

const pressed = ".segmented [aria-pressed=true]"

// Each change has the presses that lead up to it and the one that makes it. If it's kept, then with
// `plant` chosen, what `shows` selects has that text in it. Without one, any plant will do.
const changes = {
  week: {
    make: "Next week",
    plant: "Juniper",
    shows: ["#leaf-count", "Week 23, 311 leaves so far"],
  },
  pinch: {
    lead: [["Older leaf", { times: 297 - 250 }]],
    make: "Pinch it off",
    shows: ["#origin", "Rooted from leaf 250 of Juniper"],
  },
  giveAway: {
    lead: ["Clover", "Give away"],
    make: "Give it away",
    shows: [".pot strong", "Clover"],
    isGone: true,
  },
  root: {
    lead: ["Root a fallen leaf"],
    make: "Root this leaf",
    shows: ["#origin", "Rooted from leaf 205 of Juniper"],
  },
  sow: {
    lead: ["Sow a seed in pot 5"],
    make: "Sow seed 1",
    shows: ["#origin", "From a shop's packet"],
  },
  cross: {
    lead: ["Cross with another", "LadderBud"],
    make: "Sow seed 1",
    shows: ["#origin", "A seedling of Juniper and Ladder"],
  },
  growAgain: {
    lead: ["Almanac", "Recipe for Two ranks"],
    make: "Grow it again",
    shows: ["#origin", "Grown again from Ladder's recipe"],
  },
  water: { lead: ["Ladder"], make: "Sparse", plant: "Ladder", shows: [pressed, "Sparse"] },
  light: { lead: ["Ladder"], make: "Shade", plant: "Ladder", shows: [pressed, "Shade"] },
  rename: { lead: ["Button"], type: "Toggle", shows: [".pot strong", "Toggle"] },
}

async function firstVisit(visitors) {
  const address = await newAddress()
  await Promise.all(visitors.map(window => window.visit(address)))
}

async function leadUpTo(window, change) {
  for (const step of change.lead ?? []) await window.press(...[step].flat())
}

async function pressTogether(pair) {
  await Promise.all(windows.map((window, i) => leadUpTo(window, pair[i])))
  const at = Date.now() + 150
  await Promise.all(pair.map(({ make, type }, i) => {
    return type ? windows[i].type("Name", type, { at }) : windows[i].press(make, { at })
  }))
}

function isKept(window, change) {
  return window.run(async ({ plant, shows: [selector, text], isGone }) => {
    let isShown = false
    for (const pot of document.querySelectorAll(".pot:not(.vacant)")) {
      if (plant && !pot.textContent.startsWith(plant)) continue
      await pot.click()
      isShown ||= [...document.querySelectorAll(selector)].some(it => it.textContent === text)
    }
    return isShown !== Boolean(isGone)
  }, change)
}

async function expectBothKept(...names) {
  await firstVisit(windows)
  await pressTogether(names.map(name => changes[name]))
  for (const window of windows) {
    for (const name of names) {
      await becomes(`Of ${names}, "${name} is kept"`, () => isKept(window, changes[name]), true)
    }
  }
}

const warnings = () => Promise.all(windows.map(it => it.text(".toast[data-kind=warning] > span")))
const plantCount = window => window.run(() => document.querySelectorAll(".pot strong").length)

// The same leaf can't give two cuttings.
async function expectOneRefused(name) {
  await firstVisit(windows)
  await pressTogether([changes[name], changes[name]])
  await becomes("Windows that warn", async () => (await warnings()).filter(Boolean).length, 1)
  for (const window of windows) {
    await window.shows(".pot strong", "Juniper | Clover | Button | Ladder | Olive")
  }
}

// If a pinch takes both the leaf and the last pot, it's the full sill that the other window gives.
async function expectLastPotTakenOnce() {
  await firstVisit(windows)
  for (const pot of [5, 6, 7]) {
    await windows[0].press(`Sow a seed in pot ${pot}`)
    await windows[0].press("Sow seed 1")
    await becomes("Plants", () => plantCount(windows[0]), pot)
  }

  await windows[0].press("Juniper")
  await pressTogether(Array(2).fill({ lead: ["Older leaf"], make: "Pinch it off" }))
  const warning = "That couldn't be done. The sill is full. Give a plant away to make room."
  await becomes("The warnings", async () => (await warnings()).filter(Boolean).join(), warning)
  for (const window of windows) await becomes("Plants", () => plantCount(window), 8)
}

async function expectEveryWeekKept() {
  const all = [...windows, await browser.openWindow()]
  await firstVisit(all)
  const at = Date.now() + 150
  await Promise.all(all.map(window => window.press("Next week", { times: 9, at })))
  for (const window of all) await window.shows("#leaf-count", "Week 49, 675 leaves so far")
}

// The second press comes before the page has answered the first. A week then shows that it has
// answered both.
async function expectPottedOnce(name) {
  const [window] = windows
  await firstVisit([window])
  await leadUpTo(window, changes[name])
  await window.press(changes[name].make, { times: 2 })
  await window.press("Next week")
  const age = async () => (await window.text("#leaf-count")).split(",")[0]
  await becomes("The new plant's age", age, "Week 1")
  await window.shows(".pot strong", "Juniper | Clover | Button | Ladder | Olive")
  assert.equal(await window.text(".toast[data-kind=warning]"), "")
}

const names = Object.keys(changes)
for (const [i, name] of names.entries()) {
  for (const other of names.slice(i + 1, isThorough ? names.length : i + 2)) {
    await expectBothKept(name, other)
  }
}

for (let attempt = 0; attempt < (isThorough ? 20 : 1); attempt++) {
  await expectBothKept("week", "pinch")
  await expectBothKept("week", "giveAway")
}

await expectOneRefused("pinch")
await expectOneRefused("root")
await expectLastPotTakenOnce()
await expectEveryWeekKept()
for (const name of ["sow", "root", "pinch", "growAgain"]) await expectPottedOnce(name)
await browser.kill()
