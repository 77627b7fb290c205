#!/usr/bin/env node
// After the browser restarts its graphics, the window looks as it did, at every pixel.
import { setTimeout as sleep } from "node:timers/promises"
import { until, withTab } from "./chromium.mjs"
import { pinnedStar, twoCaps } from "./saves.mjs"

// Between them, these show every kind of picture that the page keeps.
const scenes = [
  { name: "the ghosts", stored: pinnedStar(), restarts: 2 },
  { name: "the smears", stored: pinnedStar({ has_copies: false }) },
  { name: "a restored cap", stored: {}, click: "#nail-daisy" },
  { name: "loose shards and a hint", stored: {}, click: ".hint" },
]

// Chromium smooths a thin line a little differently on a fresh canvas, by up to 18 levels of 255.
const smoothing = 24

// Runs in the page, which can read a PNG.
async function largestDifference(...pictures) {
  const [first, second] = await Promise.all(pictures.map(async picture => {
    const bytes = Uint8Array.from(atob(picture), letter => letter.charCodeAt(0))
    const image = await createImageBitmap(new Blob([bytes]))
    const pen = new OffscreenCanvas(1280, 800).getContext("2d", { willReadFrequently: true })
    pen.drawImage(image, 0, 0)
    return pen.getImageData(0, 0, 1280, 800).data
  }))
  return first.reduce((largest, level, at) => Math.max(largest, Math.abs(level - second[at])), 0)
}

await withTab(async ({ toBrowser, send, run, load }) => {
  const picture = async () => (await send("Page.captureScreenshot")).data

  async function secondsWorked() {
    const { processInfo } = await toBrowser("SystemInfo.getProcessInfo")
    return processInfo.reduce((sum, it) => sum + (it.type === "browser" ? 0 : it.cpuTime), 0)
  }

  // The fine pictures come after the rough ones, and take longer on a busy machine.
  async function stillPicture() {
    await until("the page is ready", () => run(`
      document.querySelectorAll(".hung").length === 2
        && /[1-9]/.test(document.querySelector(".gauges").innerText)`))
    await until("the page is at rest", async () => {
      const before = await secondsWorked()
      await sleep(1000)
      return await secondsWorked() - before < 0.03
    })
    return picture()
  }

  for (const { name, stored, click, restarts = 1 } of scenes) {
    await load({ ...twoCaps, ...stored })
    if (click) await run(`document.querySelector("${click}").click()`)
    const before = await stillPicture()
    const looksTheSame = async () =>
      await run(`(${largestDifference})("${before}", "${await picture()}")`) <= smoothing
    await run(`document.querySelector("#stage").oncontextrestored = () => window.isBack = true`)

    for (let restart = 1; restart <= restarts; restart++) {
      await run("window.isBack = false")
      await toBrowser("Browser.crashGpuProcess")
      await until("the graphics are back", () => run("window.isBack"))
      await until(`it looks as it did, with ${name}, after restart ${restart}`, looksTheSame)
    }
  }
})
