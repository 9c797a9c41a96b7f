#!/usr/bin/env node
// The page in forced colors, as a high contrast theme shows it.
import assert from "node:assert/strict";
import { test } from "node:test";
import { withChromium } from "./support/chromium.mjs";
import { brightnessIn, contrast, legibility } from "./support/pixels.mjs";
import { play, spell } from "./support/player.mjs";

// WCAG's enhanced contrast for text.
const readable = 7;

async function expectReadable(tab, selector, expectedTexts = []) {
  const lines = await legibility(tab, selector);
  for (const text of expectedTexts) assert(lines.some((line) => line.text === text), `${text} isn't shown`);
  const faint = lines.filter((line) => line.contrast < readable);
  assert.deepEqual(faint.map((line) => `${line.text}: ${line.contrast.toFixed(1)} to 1`), []);
}

// The dial is a picture, and keeps its own colors. A disabled button is meant to look faint, but a
// disabled offer has to say why. A phone hides the header's labels.
const pageText = ".page :not(svg *, button:disabled:not(.offer), .label)";

// The cards and words that have a bold edge, which is at least two and a half pixels thick.
async function boldlyEdged(tab) {
  const edges = await tab.run(() =>
    [...document.querySelectorAll(".choose, .word")].map((it) => {
      const { x, y, width } = it.getBoundingClientRect();
      return { name: it.ariaLabel ?? it.textContent, x: x + width / 2, y: y - 3, width: 1, height: 6 };
    }));
  const [[paper], ...strips] = await brightnessIn(tab, [{ x: 0, y: 0, width: 1, height: 1 }, ...edges]);
  const thickness = (strip) => (6 * strip.filter((pixel) => contrast(pixel, paper) >= 3).length) / strip.length;
  return edges.filter((_, i) => thickness(strips[i]) >= 2.5).map((edge) => edge.name);
}

// These pass through each kind of card, word, offer and note on day 1. Each has some clicks, and
// then who is chosen and what's in hand.
const tour = [
  [[], ["Amina"]],
  [[[".word", "FIG"]], ["Amina", "FIG"]],
  [[[".offer", "4 to 16"], [".word", "RING"]], ["Bashir", "RING"]], // It's crowded out.
  [[[".word", "FIG"]], ["Amina", "FIG"]], // It has been given, and floods her.
  [[[".toolbar button", "Clue"], [".toolbar button", "Hint"]], ["Amina"]],
  [[...spell("SING", "Give"), [".word", "SING"]], ["Amina", "SING"]], // It was found.
  [[[".choose", "Bashir"], ...spell("ATE", "Give")], ["Bashir"]], // That wins.
];

await withChromium(async (openTab) => {
  for (const theme of ["light", "dark"]) {
    const media = { "forced-colors": "active", "prefers-color-scheme": theme };

    await test(`the chosen farmer's needs and the word in hand can be read, in the ${theme} theme`, async () => {
      const tab = await openTab({ media });
      await tab.visit("/?day=1");
      await tab.click(".word", "WATER");
      await expectReadable(tab, ".chosen .crop, .chosen .need span, .word", ["barley", "5–6 hours", "WATER"]);
      await tab.click(".offer", "6 to 11");
      await tab.click(".choose", "Amina");
      await expectReadable(tab, ".chosen .share b", ["WATER"]);
      await tab.close();
    });

    for (const width of [390, 1280]) {
      await test(`all text can be read, and choices stand out, in the ${theme} theme at width ${width}`, async () => {
        // The window is tall enough to show the whole page.
        const tab = await openTab({ media, width, height: 1500 });
        await tab.visit("/?day=1");
        for (const [clicks, choices] of tour) {
          await play(tab, clicks);
          await expectReadable(tab, pageText, choices);

          // Neither the pointer nor the focus may be what marks a choice.
          await tab.click("h1");
          await expectReadable(tab, pageText, choices);
          assert.deepEqual(await boldlyEdged(tab), choices);
        }

        for (const title of ["Almanac", "How to play"]) {
          await tab.click("header button", title);
          await expectReadable(tab, "dialog :not(svg *)", [title]);
          await tab.click("dialog [aria-label=Close]");
        }
        await tab.close();
      });
    }
  }
});
