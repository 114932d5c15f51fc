#!/usr/bin/env node
// Restarts the browser's graphics, as a driver's reset would, which wipes every canvas.
import assert from "node:assert/strict";

import { inChromium } from "./support/chromium.mjs";

// These put the canvases on a GPU, which is drawn in software.
const flags = [
  "--use-angle=swiftshader",
  "--enable-unsafe-swiftshader",
  "--ignore-gpu-blocklist",
  "--enable-gpu-rasterization",
];

// Runs in the page. Frames go on, but their time stands still, so that each one looks the same.
function holdTime() {
  const request = requestAnimationFrame;
  window.frameTime = 0;
  window.requestAnimationFrame = draw => request(() => draw(frameTime));
  window.afterFrames = async count => {
    for (let i = 0; i < count; i++) await new Promise(request);
  };
}

// A frame can take a quarter of a second, which is 15 ticks.
const runTicks = (tab, ticks) => tab.ask(async ticks => {
  for (let run = 0; run < ticks; run += 15) {
    frameTime += 250;
    await afterFrames(1);
  }
}, ticks);

// Each canvas's colors, averaged over a grid of 40 by 40.
const picturesIn = tab => tab.ask(async () => {
  await afterFrames(2);
  return [...document.querySelectorAll("canvas")].map(canvas => {
    const { width, height } = canvas;
    const pen = new OffscreenCanvas(width, height).getContext("2d", { willReadFrequently: true });
    pen.fillRect(0, 0, width, height);
    pen.drawImage(canvas, 0, 0);
    const pixels = pen.getImageData(0, 0, width, height).data;
    const cells = Array(40 * 40 * 4).fill(0);
    for (let i = 0; i < pixels.length; i++) {
      const [column, row] = [(i >> 2) % width * 40 / width, (i >> 2) / width * 40 / height].map(Math.floor);
      cells[(row * 40 + column) * 4 + i % 4] += pixels[i] * 40 * 40 / (width * height);
    }

    return cells;
  });
});

async function restartGraphics(tab, browser) {
  await tab.ask(() => {
    window.restored = new Promise(resolve => addEventListener("contextrestored", resolve, true));
  });
  await browser("Browser.crashGpuProcess");

  // The page gets a second, or ten frames on a machine that's too busy to draw that many in one.
  await tab.ask(async () => {
    await restored;
    await Promise.all([new Promise(resolve => setTimeout(resolve, 1000)), afterFrames(10)]);
  });
}

// Fires a commission, and stops for `look` on each screen.
async function fire(tab, look) {
  await tab.visit("?kiln=1&commission=1&set=1_0_0_29.2_0_-400_0.3_500_0_2");
  await tab.untilShown();
  await look("Unlit");

  await tab.pressKey(" ");
  await runTicks(tab, 150);
  await tab.pressKey(" ");
  await runTicks(tab, 105);
  await look("With a cloud and some glaze");

  await runTicks(tab, 420 - 255);
  await tab.pressKey(" ");
  await runTicks(tab, 405);
  await tab.press(".choices button:last-child");
  await tab.until(() => document.querySelectorAll(".pots canvas").length == 4);
  await look("On the results");

  const scores = await tab.ask(() => [...document.querySelectorAll(".grade strong")].map(it => it.textContent));
  assert.deepEqual(scores, ["95", "70", "95", "98"]);
}

await inChromium({ width: 800, height: 600, flags }, async (tab, browser) => {
  await tab.send("Page.enable");
  await tab.send("Page.addScriptToEvaluateOnNewDocument", { source: `(${holdTime})()` });

  // What one restart loses would be missing before the next too, so this firing has none.
  const undisturbed = {};
  await fire(tab, async moment => undisturbed[moment] = await picturesIn(tab));
  await fire(tab, async moment => {
    await restartGraphics(tab, browser);
    const pictures = await picturesIn(tab);
    for (const [i, cells] of undisturbed[moment].entries()) {
      const change = Math.max(...cells.map((color, at) => Math.abs(color - pictures[i][at])));

      // After a few restarts, Chromium draws without the GPU, which shades edges a little differently.
      assert(change < 10, `${moment}, a color of canvas ${i + 1} is off by ${Math.round(change)} of 255`);
    }
  });
});
