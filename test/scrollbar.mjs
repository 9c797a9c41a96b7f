#!/usr/bin/env node
// A window whose scrollbar takes up room, as on most laptops. In a page test it takes none.
import assert from "node:assert/strict";
import { test } from "node:test";
import { withChromium } from "./support/chromium.mjs";
import { play, spell } from "./support/player.mjs";

const placeOfUndo = (tab) => tab.run(() => document.querySelector(".toolbar button").getBoundingClientRect().toJSON());
const hasScrollbar = (tab) => tab.run(() => document.documentElement.scrollHeight > innerHeight);

await withChromium(async (openTab) => {
  for (const [width, height] of [[768, 900], [1080, 700], [1366, 650]]) {
    await test(`Undo stays put when it takes the scrollbar away, at ${width} by ${height}`, async () => {
      const tab = await openTab({ width, height });
      await tab.visit("/?day=1");
      await tab.click(".word", "WATER");
      await tab.click(".offer");

      // FIN has four offers, which make the page longer than the window.
      await play(tab, spell("FIN", "Try"));
      assert(await hasScrollbar(tab));

      const before = await placeOfUndo(tab);
      await tab.click(".toolbar button", "Undo");
      const after = await placeOfUndo(tab);
      assert.deepEqual([after.x - before.x, after.y - before.y].filter((shift) => Math.abs(shift) >= 1), []);
      await tab.close();
    });
  }
});
