#!/usr/bin/env node
// After the browser restarts its graphics, the window looks as it did, to the last pixel.
import { setTimeout as sleep } from "node:timers/promises"
import { until, withTab } from "./chromium.mjs"
import { pinnedStar, twoCaps } from "./saves.mjs"

const scenes = [
  { name: "the ghosts", stored: { ...twoCaps, ...pinnedStar() } },
]

await withTab(async ({ toBrowser, send, run, load }) => {
  const picture = async () => (await send("Page.captureScreenshot")).data

  // The fine pictures come a moment after the rough ones.
  async function stillPicture() {
    await until("the page is ready", () => run(`
      document.querySelectorAll(".hung").length === 2
        && /[1-9]/.test(document.querySelector(".gauges").innerText)`))
    let last
    await until("the page is still", async () => {
      const before = last
      await sleep(1500)
      return before === (last = await picture())
    })
    return last
  }

  for (const { name, stored } of scenes) {
    await load(stored)
    const before = await stillPicture()
    await run(`
      window.isBack = false
      document.querySelector("#stage").addEventListener("contextrestored", () => isBack = true)`)
    await toBrowser("Browser.crashGpuProcess")
    await until("the graphics are back", () => run("isBack"))
    await until(`the window looks as it did, with ${name}`, async () => await picture() === before)
  }
})
