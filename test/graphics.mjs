#!/usr/bin/env node
// Every picture comes back by itself after the browser's graphics restart.
import { becomes, newAddress, sleep, startBrowser } from "./chromium.mjs"

// These put the canvases on a GPU that's drawn in software, and let it crash again and again.
const browser = startBrowser("graphics", [
  "--enable-gpu",
  "--enable-gpu-rasterization",
  "--ignore-gpu-blocklist",
  "--use-angle=swiftshader",
  "--enable-unsafe-swiftshader",
  "--disable-gpu-process-crash-limit",
  "--disable-domain-blocking-for-3d-apis",
])
const window = await browser.openWindow()
await window.visit(await newAddress())

// How much of each canvas is painted, and how brightly. Reading a canvas itself would take it off
// the GPU, so this reads a small copy.
const pictures = () => window.run(() => [...document.querySelectorAll("canvas")].map(canvas => {
  const pen = new OffscreenCanvas(40, 40).getContext("2d", { willReadFrequently: true })
  pen.drawImage(canvas, 0, 0, 40, 40)
  return pen.getImageData(0, 0, 40, 40).data.reduce((sum, part) => sum + part)
}))

async function expectPicturesBack(screen) {
  await becomes(`After "${screen}", all being painted`, async () => !(await pictures()).includes(0), true)
  await sleep(300)
  const before = await pictures()
  await window.run(() => {
    globalThis.lost = new Set()
    addEventListener("contextlost", event => lost.add(event.target), true)
  })
  await browser.send("Browser.crashGpuProcess")
  await becomes("Canvases lost", () => window.run(() => lost.size), before.length)
  await becomes(`After "${screen}", the count of pictures that aren't back`, async () => {
    const after = await pictures()
    return before.filter((sum, i) => !(Math.abs(after[i] - sum) < 0.02 * sum)).length
  }, 0)
}

await window.press("Next week", { times: 30 })
await window.shows("#leaf-count", "Week 52, 717 leaves so far")

// Each of these has the whole page behind it.
for (const { open, close } of [
  { open: "Almanac", close: [] },
  { open: "Recipe for Pairs", close: ["Back", "Close"] },
  { open: "Family", close: ["Close"] },
  { open: "Root a fallen leaf", close: ["Cancel"] },
  { open: "Sow a seed in pot 5", close: ["Cancel"] },
]) {
  await window.press(open)
  await expectPicturesBack(open)
  for (const label of close) await window.press(label)
}

await browser.kill()
