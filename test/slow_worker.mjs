#!/usr/bin/env node
// While the worker's script is on its way, the dashboard passes no judgment on a saved bench.
import assert from "node:assert/strict"
import { setTimeout as sleep } from "node:timers/promises"
import { until, withTab } from "./chromium.mjs"
import { pinnedStar, twoCaps } from "./saves.mjs"

const { promise: arrival, resolve: deliver } = Promise.withResolvers()

// Runs in the page, and notes all that the dashboard ever says.
function watch() {
  window.seen = new Set()
  new MutationObserver(() => {
    const parts = [...document.querySelectorAll(".advice, .gauge b")]
    if (parts.length) seen.add(parts.map(part => part.textContent.split(". ")[0]).join(" | "))
  }).observe(document, { subtree: true, childList: true, characterData: true })
}

await withTab(async ({ send, run, load }) => {
  const unmeasured = "Measuring the bench… | – | –"
  const measured = "Smears are where copies clash | 100% | 37%"
  await send("Page.addScriptToEvaluateOnNewDocument", { source: `(${watch})()` })
  await load({ ...twoCaps, ...pinnedStar() })
  await sleep(3000)
  assert.deepEqual(await run("[...seen]"), [unmeasured])

  deliver()
  await until("the bench is measured", () => run("seen.size > 1"))
  await sleep(1000)
  assert.deepEqual(await run("[...seen]"), [unmeasured, measured])

  // Nor are a hung cap's figures left behind, even between two frames.
  await run(`document.querySelector("#nail-daisy").click()`)
  await until("the cap is measured", () => run(`[...seen].at(-1).endsWith("100% | 100%")`))
  await run(`seen.clear(); document.querySelector("#nail-desert_star").click()`)
  await until("the bench is measured again", () => run("seen.size > 1"))
  assert.deepEqual(await run("[...seen]"), [unmeasured, measured])
}, path => path.includes("worker") && arrival)
