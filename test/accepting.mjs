#!/usr/bin/env node
// Accepts 200 cases at the page's limits in the built page, and restores them.
import assert from "node:assert/strict";
import { withPage } from "./support/chromium.mjs";
import { casesOf, largest } from "./support/trials.mjs";

const edited = structuredClone(largest);
edited.scene.gestures.find((it) => it.id === 134).rule.distance = 9;

await withPage(process.env.SITE, { trial: edited, cases: casesOf(largest, 200, [139], 134) }, async (page) => {
  const stored = () => page.evaluate(() => JSON.parse(localStorage.cases).cases.map((it) => [it.name, it.winners]));
  const wonBy = (id) => [...Array(200).keys()].map((i) => [`Case ${i + 1}`, [id]]);
  const says = (text) =>
    page.until(30, text, async () => (await page.texts(".toast")).some((it) => it.startsWith(text)));

  // An accepted case takes more room, and this leaves enough for only some of them to grow.
  await page.click("Test cases (200)");
  await page.evaluate(() => localStorage.setItem("filler", "x".repeat(2_500_000)));
  await page.click("Accept all");
  await says("That couldn't be saved, so nothing was accepted.");
  assert.deepEqual(await stored(), wonBy(139));

  await page.evaluate(() => localStorage.removeItem("filler"));
  await page.click("Accept all");
  await says("Accepted 200 cases, and left none.");
  assert.deepEqual(await stored(), wonBy(134));
  assert.deepEqual([await page.texts(".total"), await page.texts(".change")], [["200 of 200 pass"], []]);

  await page.click("Restore");
  await page.until(30, "the marks", async () => (await page.texts(".change")).length > 0);
  assert.deepEqual(await stored(), wonBy(139));
});
