#!/usr/bin/env node
// The playhead's knob is a slider's thumb, which a page test can't measure. So this compares
// pictures of each number on the ruler, with the knob there and with it far away.
import assert from "node:assert/strict";
import { withPage } from "./support/chromium.mjs";

function numbers() {
  return [...document.querySelectorAll(".ticks span")].map((span) => {
    const range = document.createRange();
    range.selectNodeContents(span);
    const { x, y, width, height } = range.getBoundingClientRect();
    return { at: Number(span.textContent), box: { x, y, width, height } };
  });
}

function seek(at) {
  const slider = document.querySelector(".ticks input");
  slider.value = at;
  slider.dispatchEvent(new Event("input", { bubbles: true }));
}

await withPage(process.env.SITE, {}, async (page) => {
  await page.searched(30);
  async function pictureAt(at, box) {
    await page.evaluate(seek, at);
    await page.until(10, `${at} ms`, async () => (await page.texts(".now"))[0] === `${at} ms`);
    return page.picture(box);
  }

  const found = await page.evaluate(numbers);
  assert.equal(found.length, 8);
  for (const { at, box } of found) {
    const [clear, under] = [await pictureAt(400, box), await pictureAt(at + 6, box)];
    assert.ok(under === clear, `the knob covers ${at}`);
  }
});
