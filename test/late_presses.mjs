#!/usr/bin/env node
// Making a kiln holds the page up, so it hears of a press that was made meanwhile only once the kiln
// is shown. These presses are sent then, and stamped with the time at which they were made.
import assert from "node:assert/strict";

import { inChromium } from "./support/chromium.mjs";

const link = "?kiln=7&commission=1&set=1_0_0_3";

const untouched = {
  address: link,
  remark: "The moss bottle is in its own place, turned 3 strips clockwise.",
  focus: "light",
  showsHints: false,
};

const stateOf = tab => tab.ask(() => ({
  address: location.search,
  remark: document.querySelector("#remark")?.textContent,
  focus: document.activeElement.id,
  showsHints: document.querySelector(".timing input").checked,
}));

// Returns a time at which "Setting kiln 7…" was up.
async function comeBack(tab) {
  await tab.press("[aria-label='Kiln after']");
  await tab.until(() => location.search.startsWith("?kiln=8"));
  await tab.untilShown();
  const time = await tab.ask(() => new Promise(resolve => {
    addEventListener("popstate", () => resolve((performance.timeOrigin + performance.now()) / 1000));
    history.back();
  }));
  await tab.untilShown();
  return time;
}

// Returns a time at which the page was still blank.
async function load(tab) {
  await tab.visit(link);
  await tab.untilShown();
  return await tab.ask(() => (performance.timeOrigin + performance.getEntriesByType("navigation")[0].responseEnd) / 1000);
}

// Numbers every control outside the header, so that one that's added later is tried too.
const listControls = tab => tab.ask(() =>
  [...document.querySelectorAll("main :is(button, select, label, #kiln)")].map((control, i) => {
    control.dataset.tried = i;
    return `[data-tried="${i}"]`;
  }));

async function expectNothingFromPresses(tab, time, arrival) {
  const controls = await listControls(tab);
  assert(controls.length >= 15);
  for (const control of controls) {
    await tab.press(control, time);
    assert.deepEqual({ arrival, control, ...await stateOf(tab) }, { arrival, control, ...untouched });
  }

  for (const key of ["q", "e", "h", " ", "Enter", "Tab"]) {
    await tab.pressKey(key, time);
    assert.deepEqual({ arrival, key, ...await stateOf(tab) }, { arrival, key, ...untouched });
  }

  await tab.pressKey(" ");
  assert.equal(await tab.text("#scoops"), "6 scoops left");
  assert.equal(await tab.ask(() => location.search), link);
}

// The page never hears a finger come down if its script hasn't started.
async function expectNothingFromHeldFinger(tab) {
  const finger = { touchPoints: [await tab.middleOf("#put-back")], timestamp: Date.now() / 1000 };
  await tab.visit(link);
  await tab.send("Input.dispatchTouchEvent", { type: "touchStart", ...finger });
  await tab.untilShown();
  await tab.liftFinger();
  assert.deepEqual(await stateOf(tab), untouched);
}

for (const screen of [{ width: 390, height: 664, touch: true }, { width: 1280, height: 800 }]) {
  await inChromium(screen, async tab => {
    await expectNothingFromPresses(tab, await load(tab), "a link");
    const meanwhile = await comeBack(tab);
    await expectNothingFromPresses(tab, meanwhile, "Back");

    // The header's controls work all along, and the rest do for a press that's made now.
    await tab.press("[aria-label='Turn sound off']", meanwhile);
    await tab.until(() => !!document.querySelector("[aria-label='Turn sound on']"));
    await tab.pressKey("r");
    await tab.press("#put-back");
    await tab.until(() => location.search == "?kiln=7&commission=1");
    if (screen.touch) await expectNothingFromHeldFinger(tab);
  });
}
