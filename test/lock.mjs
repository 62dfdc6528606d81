#!/usr/bin/env node
// Changes are saved when they have to wait for the lock, when they can't wait, and when there's no
// lock to be had.
import { becomes, newAddress, sleep, startBrowser } from "./chromium.mjs"

const browser = startBrowser("lock")
const other = await browser.openWindow()
let window = await browser.openWindow()
const address = await newAddress()
await other.visit(address)
await window.visit(address)
const chosen = ".alert, .pot[aria-pressed=true] strong, #leaf-count"

// Makes two weeks pass and types a name, while the other window holds the lock.
async function playWhileWaiting(name) {
  const before = await window.text(chosen)
  await other.run(() => new Promise(resolve => {
    globalThis.isHolding = true
    indexedDB.open("windowsill").onsuccess = ({ target }) => {
      const copies = target.result.transaction("copy", "readwrite").objectStore("copy")
      const hold = () => {
        if (isHolding) copies.get("number").onsuccess = hold
        resolve()
      }
      copies.get("number").onsuccess = hold
    }
  }))
  await window.press("Next week", { times: 2 })
  for (let size = 1; size <= name.length; size++) await window.type("Name", name.slice(0, size))
  await window.shows(chosen, before)
}

const release = () => other.run(() => { globalThis.isHolding = false })

await playWhileWaiting("June")
await release()
await window.shows(chosen, "June | Week 24, 325 leaves so far")

// They're all in the copy, too.
await sleep(2000)
await window.run(() => localStorage.clear())
await window.reload()
await window.shows(chosen, "June | Week 24, 325 leaves so far")

await playWhileWaiting("July")
await window.reload()
await release()
await window.press("Next week")
await window.shows(chosen, "July | Week 27, 367 leaves so far")

// A copy that's newer but can't be read leaves the slot's garden, with a warning.
await other.run(() => new Promise(resolve => {
  indexedDB.open("windowsill").onsuccess = ({ target }) => {
    const transaction = target.result.transaction("copy", "readwrite")
    transaction.objectStore("copy").put("{", "garden")
    transaction.objectStore("copy").put("99", "number")
    transaction.oncomplete = () => resolve()
  }
}))
await window.reload()
const error = () => window.text(".toast[data-kind=error]")
await becomes("The error", async () => (await error()).includes("couldn't be read"), true)
await window.press("Next week")
await window.shows(chosen, "July | Week 28, 381 leaves so far")

for (const breakStorage of [
  () => Object.defineProperty(globalThis, "indexedDB", { value: undefined }),
  () => { IDBObjectStore.prototype.put = () => { throw new DOMException("", "QuotaExceededError") } },
  () => { IDBObjectStore.prototype.put = function () { this.transaction.abort() } },
]) {
  window = await browser.openWindow()
  await window.prepare(breakStorage)
  await window.visit(await newAddress())
  await window.press("Next week", { times: 2 })
  await window.shows("#leaf-count", "Week 24, 325 leaves so far")
  await becomes("The warning", async () => (await window.text(".alert")).includes("may be lost"), true)
  await window.reload()
  await window.shows("#leaf-count", "Week 24, 325 leaves so far")
}

await browser.kill()
