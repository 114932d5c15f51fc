#!/usr/bin/env node
// Setting a kiln holds the page up, so it hears of a press that was made meanwhile only once the kiln
// is shown. These presses are sent then, and stamped with the time at which they were made.
import assert from "node:assert/strict";

import { inChromium } from "./support/chromium.mjs";

const link = "?kiln=7&commission=1&set=1_0_0_3";

const untouched = {
  address: link,
  remark: "The moss bottle is in its own place, turned 3 strips clockwise.",
  focus: "light",
  showsHints: false,
};

const stateOf = tab => tab.ask(() => ({
  address: location.search,
  remark: document.querySelector("#remark")?.textContent,
  focus: document.activeElement.id,
  showsHints: document.querySelector(".timing input").checked,
}));

// Returns a time at which "Setting kiln 7…" was up.
async function comeBack(tab) {
  await tab.press("[aria-label='Kiln after']");
  await tab.until(() => location.search.startsWith("?kiln=8"));
  await tab.untilShown();
  const time = await tab.ask(() => new Promise(resolve => {
    addEventListener("popstate", () => resolve((performance.timeOrigin + performance.now()) / 1000));
    history.back();
  }));
  await tab.untilShown();
  return time;
}

for (const screen of [{ width: 390, height: 664, touch: true }, { width: 1280, height: 800 }]) {
  await inChromium(screen, async tab => {
    await tab.visit(link);
    await tab.untilShown();
    const meanwhile = await comeBack(tab);
    for (const control of ["#put-back", "#as-potter"]) {
      await tab.press(control, meanwhile);
      assert.deepEqual({ control, ...await stateOf(tab) }, { control, ...untouched });
    }

    await tab.pressKey(" ");
    assert.equal(await tab.text("#scoops"), "6 scoops left");
    assert.equal(await tab.ask(() => location.search), link);
  });
}
