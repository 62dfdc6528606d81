#!/usr/bin/env node
// A change is still saved when the page can't wait for its turn at the copy on disk, or can't use it.
import { becomes, startBrowser } from "./chromium.mjs"

const browser = startBrowser("no turn")
let window = await browser.openWindow()

// The other window holds its turn, so these are still waiting when the page goes.
const holder = await browser.openWindow()
await holder.run(() => new Promise(resolve => {
  indexedDB.open("windowsill").onsuccess = ({ target }) => {
    const copies = target.result.transaction("copy", "readwrite").objectStore("copy")
    const hold = () => {
      if (!globalThis.isReleased) copies.get("number").onsuccess = hold
      resolve()
    }
    copies.get("number").onsuccess = hold
  }
}))
await window.press("Next week")
for (const name of ["Ju", "June"]) await window.type("Name", name)
await window.shows("#leaf-count", "Week 22, 297 leaves so far")
await window.reload()
await holder.run(() => { globalThis.isReleased = true })
await window.press("Next week")
await window.shows(".pot[aria-pressed=true] strong, #leaf-count", "June | Week 24, 325 leaves so far")

for (const breakStorage of [
  () => Object.defineProperty(globalThis, "indexedDB", { value: undefined }),
  () => { IDBObjectStore.prototype.put = () => { throw new DOMException("", "QuotaExceededError") } },
  () => { IDBObjectStore.prototype.put = function () { this.transaction.abort() } },
]) {
  window = await browser.openWindow()
  await window.forgetGarden()
  await window.prepare(breakStorage)
  await window.reload()
  await window.press("Next week", { times: 2 })
  await window.shows("#leaf-count", "Week 24, 325 leaves so far")
  await becomes("The warning", async () => (await window.text(".alert")).includes("may be lost"), true)
  await window.reload()
  await window.shows("#leaf-count", "Week 24, 325 leaves so far")
}

await browser.kill()
