#!/usr/bin/env node
// Times the search for fixes in the built page, and edits a large scene while one is under way.
import assert from "node:assert/strict";
import { setTimeout as sleep } from "node:timers/promises";
import { withPage } from "./support/chromium.mjs";
import { casesOf, largest } from "./support/trials.mjs";

const site = process.env.SITE;
const shows = (page, selector, text) =>
  page.until(30, text, async () => (await page.texts(selector)).includes(text));

let inbox;
await withPage(site, {}, async (page) => {
  for (const label of ["Test cases (0)", "Save my touch"]) await page.click(label);
  inbox = await page.evaluate(() => JSON.parse(localStorage.cases).cases[0].trial.scene);
});

// A finger that rests for seconds before it scrolls keeps every gesture watching for long.
const keyframes = [...Array(12).keys()].map((k) => ({ at: 363 * k, x: 200, y: k < 11 ? 300 : 360 }));
const resting = casesOf({ scene: inbox, touch: { fingers: [{ keyframes }] } }, 20, [7], 5);

for (const hasWorkers of [true, false]) {
  await withPage(site, { cases: resting, hasWorkers }, async (page) => {
    await page.click("Test cases (20)");
    await page.advised(30);
    await page.click("Apply: Card hold waits for List scroll");
    await shows(page, ".total", "20 of 20 pass");
    await shows(page, ".room", "All cases pass at 20 to 1000 ms");

    const start = Date.now();
    await page.click("Undo");
    await page.advised(30);
    const took = Date.now() - start;
    assert.ok(took < 2000, `20 cases took ${took} ms`);
  });
}

await withPage(site, { trial: largest, cases: casesOf(largest, 200, [139], 134) }, async (page) => {
  await page.click("Test cases (200)");
  await shows(page, ".fixes .note", "Looking for fixes…");
  assert.deepEqual(await page.texts(".total"), ["0 of 200 pass"]);

  // The search doesn't hold up the page.
  await sleep(500);
  await page.longestFreeze();
  await page.advised(120);
  const freeze = await page.longestFreeze();
  assert.ok(freeze < 500, `the page froze for ${freeze} ms`);

  // After an edit the old fixes can't be applied, even before they're drawn again, and they soon go.
  const pressed = await page.evaluate(() => {
    const buttons = [...document.querySelectorAll(".fixes button:enabled")];
    document.querySelector("[aria-label='Delete case 1']").click();
    for (const button of buttons) button.click();
    return buttons.length;
  });
  assert.ok(pressed > 0);
  await shows(page, ".fixes .note", "Looking for fixes…");
  assert.deepEqual(await page.texts(".fixes button:enabled, .mark"), []);
  await page.until(10, "the old fixes to go", async () => (await page.texts(".fixes li")).length === 0);
  assert.deepEqual(await page.texts(".total"), ["0 of 199 pass"]);

  // Undoing an edit in the middle of a search brings back the fixes that still hold.
  await page.advised(120);
  const listed = await page.texts(".fixes li");
  await page.click("Delete gesture");
  await page.until(10, "the old fixes to go", async () => (await page.texts(".fixes li")).length === 0);
  await page.click("Undo");
  await page.advised(120);
  assert.deepEqual(await page.texts(".fixes li"), listed);

  await page.click("Apply: Box 34 scroll’s “Starts after” to 9 pt");
  await shows(page, ".total", "199 of 199 pass");
});
