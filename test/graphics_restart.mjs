#!/usr/bin/env node
// After the browser restarts its graphics, the window looks as it did, to the last pixel.
import { setTimeout as sleep } from "node:timers/promises"
import { until, withTab } from "./chromium.mjs"
import { pinnedStar, twoCaps } from "./saves.mjs"

// Between them, these show every kind of picture that the page keeps.
const scenes = [
  { name: "the ghosts", stored: pinnedStar() },
  { name: "the smears", stored: pinnedStar({ has_copies: false }) },
  { name: "a restored cap", stored: {}, click: "#nail-daisy" },
  { name: "loose shards and a hint", stored: {}, click: ".hint" },
]

await withTab(async ({ toBrowser, send, run, load }) => {
  const picture = async () => (await send("Page.captureScreenshot")).data

  // The fine pictures come a moment after the rough ones.
  async function stillPicture() {
    await until("the page is ready", () => run(`
      document.querySelectorAll(".hung").length === 2
        && /[1-9]/.test(document.querySelector(".gauges").innerText)`))
    let last
    await until("the page is still", async () => {
      const before = last
      await sleep(1500)
      return before === (last = await picture())
    })
    return last
  }

  for (const { name, stored, click } of scenes) {
    await load({ ...twoCaps, ...stored })
    if (click) await run(`document.querySelector("${click}").click()`)
    const before = await stillPicture()
    await run(`document.querySelector("#stage").oncontextrestored = () => window.isBack = true`)

    for (const time of ["first", "second"]) {
      await run("window.isBack = false")
      await toBrowser("Browser.crashGpuProcess")
      await until("the graphics are back", () => run("window.isBack"))
      await until(
        `the window looks as it did, with ${name}, after the ${time} restart`,
        async () => await picture() === before,
      )
    }
  }
})
