#!/usr/bin/env node
// A restart of the browser's graphics, which wipes every canvas, changes nothing that's seen.
import assert from "node:assert/strict";
import { becomesTrue, gameKey, inChromium, pinned } from "./support/chromium.mjs";

const screen = { width: 1440, height: 800, deviceScaleFactor: 2, mobile: false };

// A checksum of each picture on the page, whether or not it's scrolled into view.
function pictures(tab) {
  return tab.run(async () => {
    await new Promise(requestAnimationFrame);
    const sums = [...document.querySelectorAll("canvas")].map(async canvas => {
      const sum = await crypto.subtle.digest("SHA-1", new TextEncoder().encode(canvas.toDataURL()));
      return new Uint32Array(sum)[0];
    });
    return (await Promise.all(sums)).join(" ");
  });
}

async function restartGraphics(tab) {
  await tab.run(() => {
    window.restored = new Promise(resolve =>
      document.getElementById("sand").addEventListener("contextrestored", () => resolve())
    );
  });
  await tab.toBrowser("Browser.crashGpuProcess");
  await tab.run(() => window.restored);
}

async function expectNoChange(tab, what) {
  const [before, words] = [await pictures(tab), await tab.text()];
  await restartGraphics(tab);
  assert.ok(await becomesTrue(async () => await pictures(tab) === before), `a restart changed ${what}`);
  assert.equal(await tab.text(), words);
}

async function guideAndNextMorning(tab) {
  await tab.open({ [gameKey]: pinned("before_keeping") }, "Afternoon 2");
  await tab.click("Field guide");
  await expectNoChange(tab, "the afternoon or the field guide");
  await tab.click("Today");
  await tab.click("Leave for the night");
  await tab.waitFor("Morning 3");
  const morning = await pictures(tab);
  await tab.reload("Morning 3");
  assert.equal(await pictures(tab), morning);
}

async function skinsAndReplay(tab) {
  await tab.open({ [gameKey]: pinned("with_a_skin") }, "Afternoon 12");
  await tab.click("Journal");
  await tab.waitFor("Whole skin");
  await tab.click("Replay night 10");
  await tab.waitFor("Going haltingly");
  await tab.click("Pause");
  await expectNoChange(tab, "the paused replay or the skin");
}

// From now on, animations move only as far as `pass` says.
function stopTheClock(tab) {
  return tab.run(() => {
    const nextFrame = requestAnimationFrame;
    window.frameTime = performance.now();
    window.requestAnimationFrame = draw => nextFrame(() => draw(window.frameTime));
  });
}

// The page counts no frame as longer than half a second.
async function pass(tab, halfSeconds) {
  for (let i = 0; i < halfSeconds; i++) {
    await tab.run(async () => {
      for (const step of [0, 500, 0]) {
        window.frameTime += step;
        await new Promise(requestAnimationFrame);
      }
    });
  }
}

// Each row has a moment of the day, the controls that lead to it, and the half seconds to wait.
const day = [
  ["the lens", ["Follow the trail", "Field guide"], 0],
  ["a glimpse", ["Today", "see the glimpse again", "Journal"], 8],
  ["dusk", ["Slip away"], 1],
  ["dawn", [], 3],
  ["the morning", [], 4],
  ["a selected thing", ["Today", "Nothing", "Write it down", "Select next"], 0],
  ["the rake", ["Rake"], 0],
  ["the board, a third of the way across", ["Leave for the night"], 1],
];

async function everyMomentOfADay(tab) {
  const game = JSON.parse(pinned("with_a_skin"));
  game.readings.pop();
  await tab.open({ [gameKey]: JSON.stringify(game) }, "Morning 12");
  await stopTheClock(tab);
  for (const [moment, labels, halfSeconds] of day) {
    const before = await pictures(tab);
    for (const label of labels) await tab.click(label);
    await pass(tab, halfSeconds);
    assert.notEqual(await pictures(tab), before, `${moment} didn't come`);
    await expectNoChange(tab, moment);
  }
}

await Promise.all(
  [guideAndNextMorning, skinsAndReplay, everyMomentOfADay].map(steps => inChromium(screen, steps)),
);
