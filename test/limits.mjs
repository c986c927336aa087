#!/usr/bin/env node
// Runs the built page at its limits. slow/limits.mjs waits for these searches to end.
import assert from "node:assert/strict";
import { setTimeout as sleep } from "node:timers/promises";
import { withPage } from "./support/chromium.mjs";
import { slowest } from "./support/trials.mjs";

const site = process.env.SITE;
const looking = "Looking for near misses…";
const knifeEdge = "Knife edge Finger 1 lands 3 pt lower, and List scroll wins.";

await withPage(site, { trial: slowest }, async (page) => {
  assert.deepEqual(await page.texts(".verdict h2"), ["Nobody wins"]);
  assert.equal((await page.texts(".gesture-lane")).length, 40);

  // The search doesn't hold up the page. On the page's own thread, it did for seconds at a time.
  await sleep(1000);
  await page.longestFreeze();
  await sleep(4000);
  const freeze = await page.longestFreeze();
  assert.ok(freeze < 500, `the page froze for ${freeze} ms`);
  assert.deepEqual(await page.texts(".narrowness"), [looking]);

  // An edit stops it, and doesn't wait its turn.
  for (const label of ["Examples", "Swipe a card in a list", "Replace"]) await page.click(label);
  await page.searched(20);
  assert.deepEqual(await page.texts(".narrowness"), [knifeEdge]);

  // What was found for another trial doesn't stay up as if it were this one's answer.
  await page.click("Undo");
  await page.until(10, looking, async () => (await page.texts(".narrowness"))[0] === looking);
  assert.deepEqual(await page.texts(".verdict h2"), ["Nobody wins"]);
  assert.deepEqual(await page.texts(".miss, .tile"), []);
});

await withPage(site, { hasWorkers: false }, async (page) => {
  await page.searched(30);
  assert.deepEqual(await page.texts(".narrowness"), [knifeEdge]);
});

// All 40 pinches watch a minute of circling, until the fingers part at its very end.
await withPage(site, { trial: slowest }, async (page) => {
  await page.click("Record your own touch");
  await page.until(10, "the pad", () => page.evaluate(() => !!document.querySelector(".pad")));
  await page.evaluate(() => {
    const pad = document.querySelector(".pad");
    const box = pad.getBoundingClientRect();
    function send(type, timeStamp, spread) {
      for (const [pointerId, x] of [[1, 120], [2, 120 + spread]]) {
        const clientX = box.x + (box.width * (x + 20 * Math.cos(timeStamp / 200))) / 360;
        const clientY = box.y + (box.height * (300 + 20 * Math.sin(timeStamp / 200))) / 640;
        const event = new PointerEvent(type, { bubbles: true, pointerId, clientX, clientY });
        pad.dispatchEvent(Object.defineProperty(event, "timeStamp", { value: timeStamp }));
      }
    }

    send("pointerdown", 0, 40);
    for (let time = 16; time < 60_000; time += 16) send("pointermove", time, 40);
    send("pointerup", 60_000, 200);
  });
  await page.until(20, "the warning", async () => (await page.texts(".verdict .alert")).length > 0);
  const [warning] = await page.texts(".verdict .alert");
  assert.match(warning, /As you performed it, Box 40 pinch wins\. As it was kept, nobody wins\.$/);
});
