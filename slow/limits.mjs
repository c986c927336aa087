#!/usr/bin/env node
// Times the search, the map and the fixes at the page's limits, for README.md. It takes several minutes.
//
//     stet build && slow/limits.mjs
import assert from "node:assert/strict";
import { withPage } from "../test/support/chromium.mjs";
import { casesOf, largest, slowest } from "../test/support/trials.mjs";

async function time(name, trial, check) {
  await withPage("site/tmp/site", { trial }, async (page) => {
    const start = Date.now();
    await page.searched(1200);
    const seconds = ((Date.now() - start) / 1000).toFixed(1);
    console.log(`${name}: ${seconds} s, and the longest freeze was ${await page.longestFreeze()} ms`);
    await check(page);
  });
}

await time("largest", largest, async (page) => {
  // The innermost scroll is the first to see 10 pt.
  assert.deepEqual(await page.texts(".verdict h2"), ["Box 39 scroll wins"]);
  const [promise] = await page.texts(".narrowness");
  await page.click("Show me");
  await page.until(10, "the preview", async () => (await page.texts(".preview")).length > 0);
  assert.equal(promise, "Knife edge Finger 1 lands 2 pt lower, and nobody wins.");
  assert.deepEqual(await page.texts(".verdict h2"), ["Nobody wins"]);
});

await time("slowest", slowest, async (page) => {
  assert.deepEqual(await page.texts(".narrowness"), ["Clear No single nudge within reach changes this."]);
  assert.deepEqual(await page.texts(".legend li"), ["Nobody 100%"]);
});

// These run beside the search for near misses, as they would after an edit.
for (const [name, trial, winners, wanted] of [["largest", largest, [139], 134], ["slowest", slowest, [], 140]]) {
  await withPage("site/tmp/site", { trial, cases: casesOf(trial, 20, winners, wanted) }, async (page) => {
    const start = Date.now();
    await page.click("Test cases (20)");
    await page.advised(1200);
    const seconds = ((Date.now() - start) / 1000).toFixed(1);
    console.log(`20 cases of the ${name}: ${seconds} s, and the longest freeze was ${await page.longestFreeze()} ms`);
    assert.deepEqual(await page.texts(".total"), ["0 of 20 pass"]);
  });
}
