#!/usr/bin/env node
// The dead-end notice never hides a preview's sign, and shows when there's no preview.
import assert from "node:assert/strict";
import { withTab } from "./chromium.mjs";

// This runs in the page. Signs go three high at most, as they do here, and then reach up to 177.
function readNotice() {
  const notice = document.querySelector(".dead-end");
  const picture = document.querySelector("canvas").getBoundingClientRect();
  return {
    shows: getComputedStyle(notice).opacity !== "0",
    isClear: notice.getBoundingClientRect().bottom < picture.top + 0.177 * picture.width,
  };
}

await withTab(async (tab) => {
  // Rewind is taller for a finger.
  await tab.send("Emulation.setTouchEmulationEnabled", { enabled: true });
  for (const typeSize of [16, 20, 24]) {
    await tab.open({ width: 280, height: 640, typeSize, saved: { last_opened: "Hard 11" } });
    await tab.press("231");
    assert((await tab.run(readNotice)).shows);
    await tab.run(() => document.querySelector("[aria-label='Hook 5']").focus());
    await tab.waitFor(".tried");
    for (let width = 280; width <= 560; width += 10) {
      await tab.resize(width, 640);
      const { shows, isClear } = await tab.run(readNotice);
      assert(isClear || !shows, `${width} wide, type ${typeSize}`);
    }

    // The widest picture has room for both.
    assert((await tab.run(readNotice)).shows);
  }
});
