#!/usr/bin/env node
// Fills a real browser's storage. Unlike a page test's, it still takes a save that frees some room.
import assert from "node:assert/strict";
import { withPage } from "./support/chromium.mjs";

const [first, second] = ["Path turned 5° clockwise", "Finger 1 lands 3 pt lower"];

function fill() {
  let filler = "";
  for (let size = 1 << 22; size >= 1; size >>= 1) {
    try {
      localStorage.setItem("filler", filler + "x".repeat(size));
      filler += "x".repeat(size);
    } catch {}
  }
}

await withPage(process.env.SITE, {}, async (page) => {
  const stored = () => page.evaluate(() => JSON.parse(localStorage.cases).cases.map((it) => it.name));
  const shows = (selector, count) =>
    page.until(10, `${count} of ${selector}`, async () => (await page.texts(selector)).length === count);

  await page.click(`Save as a test case: ${first}`);
  await page.evaluate(fill);
  await page.click(`Save as a test case: ${second}`);
  await page.click("Dismiss");
  await page.click("Test cases (2)");
  await shows("tbody .not-saved", 1);
  assert.deepEqual(await stored(), [first]);

  // A deletion is stored, and the case that was refused still waits to be tried again.
  await page.click("Delete case 1");
  await shows(".case", 1);
  assert.deepEqual([await stored(), await page.texts("tbody .not-saved")], [[], ["Not saved"]]);
  await page.evaluate(() => localStorage.removeItem("filler"));
  await page.click("Case 1 is not saved. Try again");
  await shows(".not-saved", 0);
  assert.deepEqual(await stored(), [second]);
});
