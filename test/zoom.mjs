#!/usr/bin/env node
// A page that has been pinched larger can be all sand, with no strip left to scroll by.
import assert from "node:assert/strict";
import { becomesTrue, inChromium } from "./support/chromium.mjs";

const screen = { width: 844, height: 390, deviceScaleFactor: 1, mobile: true };

// Slides each finger across the middle of what's in view, from one distance off center to another.
async function slide(tab, fingers) {
  for (let step = 0; step <= 10; step++) {
    const [width, height] = await tab.run(() => [visualViewport.width, visualViewport.height]);
    const touchPoints = fingers.map(([from, to], id) => {
      return { id, x: width * (0.5 + from + (to - from) * step / 10), y: height / 2 };
    });
    const type = step === 0 ? "touchStart" : "touchMove";
    await tab.send("Input.dispatchTouchEvent", { type, touchPoints });
  }
  await tab.send("Input.dispatchTouchEvent", { type: "touchEnd", touchPoints: [] });
}

await inChromium(screen, async tab => {
  const scale = () => tab.run(() => visualViewport.scale);
  await tab.send("Emulation.setTouchEmulationEnabled", { enabled: true, maxTouchPoints: 5 });
  await tab.open({}, "Morning 1");
  await tab.send("Emulation.setPageScaleFactor", { pageScaleFactor: 2 });
  for (const label of ["Warmth", "Write it down", "Add warm stone"]) await tab.click(label);
  await tab.run(() => {
    document.getElementById("sand").scrollIntoView({ block: "center", inline: "center" });
    return new Promise(requestAnimationFrame);
  });

  await slide(tab, [[-0.45, -0.25]]);
  const raked = await tab.savedGame();
  assert.equal(raked.raking.length, 1, "one finger should still rake");

  await slide(tab, [[-0.4, -0.1], [0.4, 0.1]]);
  assert.deepEqual(await tab.savedGame(), raked, "a pinch changed the enclosure");
  assert.ok(await becomesTrue(async () => await scale() === 1), "it didn't zoom out");
});
