#!/usr/bin/env node
// All of the result's card is there to see, by scrolling if need be.
import assert from "node:assert/strict";
import { withTab } from "./chromium.mjs";

// This runs in the page, and names each part of the card that no scrolling up or down shows whole.
function partsCutOff() {
  const card = document.querySelector("[aria-label=Result]");

  function isWhole(part) {
    const contents = document.createRange();
    contents.selectNodeContents(part);
    scrollBy(0, part.getBoundingClientRect().top - 20);

    // Words can spill out of their own box.
    return [part.getBoundingClientRect(), ...contents.getClientRects()].every((box) => {
      const { x, y, width, height, right, bottom } = box;
      const edges = [
        [x + 1, y + height / 2],
        [right - 1, y + height / 2],
        [x + width / 2, y + 1],
        [x + width / 2, bottom - 1],
      ];
      return edges.every((edge) => card.contains(document.elementFromPoint(...edge)));
    });
  }

  const parts = [...card.querySelectorAll("svg, h2, p, button")];
  return parts.filter((it) => !isWhole(it)).map((it) => it.textContent || "a star");
}

const allOfEasy = Object.fromEntries(Array.from({ length: 100 }, (_, i) => [`Easy ${i + 1}`, 9]));

// Between them, these have each of the card's headings and buttons.
const endings = [
  { button: "Next lesson", keys: "21", saved: { last_opened: "Registration" } },
  { button: "See your week", keys: "14141241425", saved: { last_opened: "The Last Bell" } },
  { button: "Next room", keys: "413", saved: { last_opened: "Easy 2" } },
  { button: "See your homework", keys: "413", saved: { last_opened: "Easy 2", best: allOfEasy } },
  { button: "Take that move back", keys: "5", saved: { last_opened: "Fire Drill" } },
];

// These are on both sides of each size at which the layout changes.
const widths = [280, 320, 375, 639, 640, 760, 761, 844, 1001];
const heights = [340, 460, 553, 900];

await withTab(async (tab) => {
  const faults = [];
  for (const typeSize of [16, 20, 24]) {
    for (const { button, keys, saved } of endings) {
      await tab.open({ width: 280, height: 460, typeSize, saved });
      await tab.press(keys);
      await tab.waitFor("[aria-label=Result]:not(.settling)");
      assert.equal(await tab.run(() => document.activeElement.textContent), button);
      for (const width of widths) {
        for (const height of heights) {
          await tab.resize(width, height);
          const parts = await tab.run(partsCutOff);
          if (parts.length > 0) faults.push(`${width} by ${height}, type ${typeSize}: ${parts}`);
        }
      }
    }
  }

  assert.deepEqual(faults, []);
});
