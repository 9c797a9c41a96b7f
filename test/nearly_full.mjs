#!/usr/bin/env node
// A browser that has room for some saves and not others. In a page test it has room for all or none.
import assert from "node:assert/strict";
import { test } from "node:test";
import { withChromium } from "./support/chromium.mjs";
import { play, spell } from "./support/player.mjs";

// Fills the storage until it has room for just this many characters.
function leaveRoom(room) {
  let size = 0;
  for (let step = 2 ** 23; step >= 1; step /= 2) {
    try {
      localStorage.filler = "x".repeat(size + step);
      size += step;
    } catch {}
  }
  localStorage.filler = "x".repeat(size - room);
}

const savedShares = (tab) => tab.run(() => localStorage["shares/day-1"]);

// Day 1 would award its medals anew, so this looks from another day.
async function medalsAfterReload(tab) {
  await tab.visit("/?day=2");
  await tab.click("header button", "Almanac");
  return tab.run(() => [...document.querySelectorAll(".day .medal")].map((medal) => medal.ariaLabel));
}

const bothMedals = ["Every plot watered", "The gleaner’s harvest"];

await withChromium(async (openTab) => {
  await test("however little room there is, a win isn't saved without its medals", async () => {
    const outcomes = new Set();
    for (let room = 0; room <= 100; room += 10) {
      const tab = await openTab();
      await tab.visit("/?day=1");
      await play(tab, spell("SING", "Give"));
      await tab.run(leaveRoom, room);
      await play(tab, spell("ATE", "Give"));
      const isSaved = (await savedShares(tab)).includes("ATE");
      if (isSaved) assert.deepEqual(await medalsAfterReload(tab), bothMedals, `with room for ${room}`);
      outcomes.add(isSaved);
      await tab.close();
    }
    assert.equal(outcomes.size, 2);
  });

  await test("a move that makes room saves the medals in it", async () => {
    const tab = await openTab();
    await tab.visit("/?day=1");
    await play(tab, spell("SING", "Give"));
    await tab.run(leaveRoom, 6); // That's enough for the word ATE.
    await play(tab, spell("ATE", "Give"));
    await tab.click(".toolbar button", "Clear");
    assert.equal(await savedShares(tab), "[null,null]");
    assert.deepEqual(await medalsAfterReload(tab), bothMedals);
    await tab.close();
  });
});
