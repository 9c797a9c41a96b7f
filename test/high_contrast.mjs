#!/usr/bin/env node
// The page in forced colors, as a high contrast theme shows it.
import assert from "node:assert/strict";
import { test } from "node:test";
import { withChromium } from "./support/chromium.mjs";
import { legibility } from "./support/pixels.mjs";

// WCAG's enhanced contrast for text.
const readable = 7;

async function expectReadable(tab, selector, expectedTexts = []) {
  const lines = await legibility(tab, selector);
  for (const text of expectedTexts) assert(lines.some((line) => line.text === text), `${text} isn't shown`);
  const faint = lines.filter((line) => line.contrast < readable);
  assert.deepEqual(faint.map((line) => `${line.text}: ${line.contrast.toFixed(1)} to 1`), []);
}

await withChromium(async (openTab) => {
  for (const theme of ["light", "dark"]) {
    const media = { "forced-colors": "active", "prefers-color-scheme": theme };

    await test(`the chosen farmer's needs and the word in hand can be read, in the ${theme} theme`, async () => {
      const tab = await openTab({ media });
      await tab.visit("/?day=1");
      await tab.click(".word", "WATER");
      await expectReadable(tab, ".chosen .crop, .chosen .need, .word", ["barley", "5–6 hours", "WATER"]);
      await tab.click(".offer", "6 to 11");
      await tab.click(".choose", "Amina");
      await expectReadable(tab, ".chosen .share b", ["WATER"]);
      await tab.close();
    });
  }
});
