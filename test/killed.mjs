#!/usr/bin/env node
// All that was on the screen two seconds before the browser was killed comes back.
import { newAddress, sleep, startBrowser } from "./chromium.mjs"

const address = await newAddress()
let browser = startBrowser("killed")
let window = await browser.openWindow()
await window.visit(address)
for (let week = 23; week <= 44; week++) {
  await window.press("Next week")
  await sleep(900)
}

await window.shows("#leaf-count", "Week 44, 605 leaves so far")
await window.press("Older leaf")
await window.press("Pinch it off")
await window.shows("#origin", "Rooted from leaf 604 of Juniper")
await sleep(2000)
await browser.kill()

browser = startBrowser("killed")
window = await browser.openWindow()
await window.visit(address)
await window.shows("#leaf-count", "Week 44, 605 leaves so far")
await window.shows(".sill li:nth-child(5) strong", "Olive")
await window.press("Older leaf")
await window.shows("#pinched", "Pinched off in week 44")
await browser.kill()

// A press that comes before the lost weeks are back is made after them.
browser = startBrowser("pressed early")
window = await browser.openWindow()
await window.visit(address)
await window.press("Next week", { times: 10 })
await window.shows("#leaf-count", "Week 32, 437 leaves so far")
await window.press("Older leaf")
await window.press("Pinch it off")
await window.shows(".sill li:nth-child(5) strong", "Olive")
await sleep(2000)
await browser.kill()

browser = startBrowser("pressed early")
window = await browser.openWindow()
await window.prepare(() => new MutationObserver((_, observer) => {
  const button = [...document.querySelectorAll("button")].find(it => it.textContent === "Next week")
  if (!button) return
  observer.disconnect()
  button.click()
}).observe(document, { childList: true, subtree: true }))
await window.visit(address)
await window.shows("#leaf-count", "Week 33, 451 leaves so far")
await window.shows(".sill li:nth-child(5) strong", "Olive")
await browser.kill()
