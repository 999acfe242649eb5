#!/usr/bin/env node
// All of the result's card is there to see, by scrolling if need be.
import assert from "node:assert/strict";
import { withTab } from "./chromium.mjs";

// This runs in the page, and names each part of the card that no scrolling up or down shows whole.
function partsCutOff() {
  const card = document.querySelector("[aria-label=Result]");

  function isWhole(part) {
    const contents = document.createRange();
    contents.selectNodeContents(part);
    scrollBy(0, part.getBoundingClientRect().top - 20);

    // Words can spill out of their own box.
    return [part.getBoundingClientRect(), ...contents.getClientRects()].every((box) => {
      const { x, y, width, height, right, bottom } = box;
      const edges = [
        [x + 1, y + height / 2],
        [right - 1, y + height / 2],
        [x + width / 2, y + 1],
        [x + width / 2, bottom - 1],
      ];
      return edges.every((edge) => card.contains(document.elementFromPoint(...edge)));
    });
  }

  const parts = [...card.querySelectorAll("svg, h2, p, button")];
  return parts.filter((it) => !isWhole(it)).map((it) => it.textContent || "a star");
}

await withTab(async (tab) => {
  for (const [width, height, typeSize] of [[280, 460, 16], [375, 553, 24]]) {
    await tab.open({ width, height, typeSize });
    await tab.press("21");
    await tab.waitFor("[aria-label=Result]:not(.settling)");
    assert.deepEqual(await tab.run(partsCutOff), []);
  }
});
