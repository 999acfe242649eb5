#!/usr/bin/env node
// In a high-contrast theme, light or dark, the buttons can still be read.
import assert from "node:assert/strict";
import { withTab } from "./chromium.mjs";

// This is the least that WCAG asks of an icon.
const leastContrast = 3;

// This runs in the page. For each icon and piece of text in the buttons that match, it gives the
// contrast of the lightest and darkest pixels there, and the pixels themselves.
async function readButtons(selector, screenshot) {
  const bytes = Uint8Array.from(atob(screenshot), (it) => it.charCodeAt(0));
  const picture = await createImageBitmap(new Blob([bytes]));
  const pen = new OffscreenCanvas(picture.width, picture.height).getContext("2d");
  pen.drawImage(picture, 0, 0);

  function read(name, { x, y, width, height }) {
    const { data } = pen.getImageData(x, y, width, height);
    const light = (at) => (data[at] / 255) ** 2.2;
    const pixels = [];
    for (let at = 0; at < data.length; at += 4) {
      pixels.push(0.2126 * light(at) + 0.7152 * light(at + 1) + 0.0722 * light(at + 2));
    }

    return { name, pixels, contrast: (Math.max(...pixels) + 0.05) / (Math.min(...pixels) + 0.05) };
  }

  return [...document.querySelectorAll(selector)].flatMap((button) => {
    const icons = [...button.querySelectorAll(":scope > svg")];
    const parts = icons.map((it) => [button.ariaLabel ?? button.textContent, it]);
    const texts = document.createTreeWalker(button, NodeFilter.SHOW_TEXT);
    while (texts.nextNode()) {
      const { data, parentElement } = texts.currentNode;
      if (data.trim() === "" || parentElement.closest(".sr-only")) continue;
      const words = document.createRange();
      words.selectNode(texts.currentNode);
      parts.push([data, words]);
    }

    return parts.map(([name, part]) => read(name, part.getBoundingClientRect()));
  });
}

async function expectLegible(tab, selector) {
  await tab.settle();
  const { data } = await tab.send("Page.captureScreenshot");
  const parts = await tab.run(readButtons, selector, data);
  assert(parts.length > 0, `nothing matches ${selector}`);
  assert.deepEqual(parts.filter((it) => it.contrast < leastContrast).map((it) => it.name), []);
  return parts;
}

// This leaves the mouse and the focus away from the button.
const click = (tab, selector) => tab.run((it) => document.querySelector(it).click(), selector);

await withTab(async (tab) => {
  for (const scheme of ["light", "dark"]) {
    const media = { "forced-colors": "active", "prefers-color-scheme": scheme };
    await tab.open({ width: 1366, height: 650, media });
    const sound = "[aria-label=Sound]";
    const [on] = await expectLegible(tab, `${sound}[aria-pressed=true]`);
    await click(tab, sound);
    const [off] = await expectLegible(tab, `${sound}[aria-pressed=false]`);
    assert.notDeepEqual(on.pixels, off.pixels);

    // This window is tall enough for the whole timetable, with its chosen lesson, set and room.
    for (const [title, keys] of [["Registration", "21"], ["Easy 2", "413"], ["Fire Drill", "5"]]) {
      await tab.open({ width: 1366, height: 1500, media, saved: { last_opened: title } });
      await expectLegible(tab, "button:enabled");
      await tab.press(keys);
      await expectLegible(tab, "button:enabled");
      await click(tab, "[aria-label=Timetable]");
      await expectLegible(tab, "dialog button");
    }
  }
});
