#!/usr/bin/env node
// Only the mouse's main button drags a shard. A page test has no other button to press.
import assert from "node:assert/strict"
import { setTimeout as sleep } from "node:timers/promises"
import { until, withTab } from "./chromium.mjs"
import { pinnedStar } from "./saves.mjs"

// Where the left shard is taken hold of, in the bench's units and in degrees from three o'clock.
const handle = { radius: 170, degrees: 10 }

await withTab(async ({ send, run, load }) => {
  const gauges = () => run(`[...document.querySelectorAll(".gauge b")].map(it => it.innerText).join(" ")`)
  const saved = () => run("JSON.stringify({ ...localStorage })")

  // Swings the left shard 45 degrees clockwise, and keeps the button down.
  async function drag(button) {
    const box = await run(`document.querySelector("#stage").getBoundingClientRect().toJSON()`)
    const reach = handle.radius * Math.min(box.width / 1040, box.height / 590)
    const mouse = (type, degrees) => send("Input.dispatchMouseEvent", {
      type, button, clickCount: 1,
      x: box.x + box.width / 2 + reach * Math.cos((handle.degrees + degrees) * Math.PI / 180),
      y: box.y + box.height / 2 + reach * Math.sin((handle.degrees + degrees) * Math.PI / 180),
    })
    await mouse("mousePressed", 0)
    await mouse("mouseMoved", 45)
    return () => mouse("mouseReleased", 45)
  }

  await load(pinnedStar())
  await until("the bench is measured", async () => await gauges() === "100% 37%")
  const before = await saved()

  const letGo = await drag("middle")
  for (const step of [() => {}, letGo]) {
    await step()
    await sleep(1000)
    assert.equal(await gauges(), "100% 37%")
    assert.equal(await saved(), before)
  }

  // The same drag with the main button does swing that shard, onto its fit with the middle one.
  await (await drag("left"))()
  await until("the swing is saved", async () => await saved() !== before)
  const { poses } = JSON.parse(await run(`localStorage.getItem("hubcap-bench/desert_star")`))
  assert.deepEqual(poses.map(pose => Math.round(pose.turn / 5) * 5), [1800, 1800, 2400])
})
