#!/usr/bin/env node
// Brings back replaced work after more edits than Undo keeps. A page test would take minutes.
import assert from "node:assert/strict";
import { withPage } from "./support/chromium.mjs";

await withPage(process.env.SITE, {}, async (page) => {
  const amount = (label) => page.evaluate((it) => document.querySelector(`[aria-label="${it}"]`)?.value, label);
  async function slide(label, key, code, times) {
    await page.until(10, label, () => amount(label));
    await page.evaluate((it) => document.querySelector(`[aria-label="${it}, slider"]`).focus(), label);
    for (let i = 0; i < times; i++) await page.pressKey(key, code);
  }

  await slide("Starts after", "ArrowLeft", 37, 1);
  for (const label of ["Examples", "Hold a song to reorder it", "Replace"]) await page.click(label);
  await slide("Hold for", "ArrowRight", 39, 300);
  assert.equal(await amount("Hold for"), "800");

  for (const label of ["Bring back", "1. Inbox"]) await page.click(label);
  await page.until(10, "the inbox", () => amount("Starts after"));
  assert.deepEqual(await page.texts(".verdict h2"), ["Card swipe wins"]);
  assert.equal(await amount("Starts after"), "23");
});
