#!/usr/bin/env node
// A long game from before tracks could be kept, in the browser's real store.
import assert from "node:assert/strict";
import { gameKey, inChromium, pinned } from "./support/chromium.mjs";

const screen = { width: 1280, height: 800, deviceScaleFactor: 1, mobile: false };
const quota = 5 * 1024 * 1024;

// One stroke of 600 spots, which goes back and forth over the sand.
const spots = Array.from({ length: 600 }, (_, i) => {
  const [row, column] = [Math.floor(i / 60), i % 60];
  return { x: 40 + 19 * (row % 2 === 0 ? column : 59 - column), y: 40 + 80 * row };
});

function olderGame(nights) {
  const game = JSON.parse(pinned("before_keeping"));
  game.evenings[1].raking = [{ spots }];
  while (game.evenings.length < nights) {
    game.evenings.push(game.evenings[1]);
    game.readings.push(game.readings[1]);
  }
  return JSON.stringify(game);
}

// The moves are made inside the page, so that they needn't each wait for a frame.
async function rake(tab) {
  const box = await tab.run(() => document.getElementById("sand").getBoundingClientRect().toJSON());
  const scale = box.width / 1280;
  const places = spots.map(it => ({ x: box.x + it.x * scale, y: box.y + it.y * scale }));
  const press = (type, place) =>
    tab.send("Input.dispatchMouseEvent", { type, ...place, button: "left", clickCount: 1 });
  await press("mousePressed", places[0]);
  await tab.run(places => {
    for (const { x, y } of places) {
      const move = { pointerId: 1, buttons: 1, clientX: x, clientY: y, bubbles: true };
      document.getElementById("sand").dispatchEvent(new PointerEvent("pointermove", move));
    }
  }, places);
  await press("mouseReleased", places.at(-1));
}

async function playThreeDays(tab, nights, stored) {
  const expectNoWarning = async () => assert.doesNotMatch(await tab.text(), /couldn't be/);
  await tab.open(stored, `Afternoon ${nights}`);
  for (let day = nights + 1; day <= nights + 3; day++) {
    await rake(tab);
    await expectNoWarning();
    await tab.click("Leave for the night");
    await tab.waitFor(`Morning ${day}`);
    await tab.click("Nothing");
    await tab.click("Write it down");
    await expectNoWarning();
  }

  await tab.reload(`Afternoon ${nights + 3}`);
  const raked = (await tab.savedGame()).evenings.slice(-3).map(it => it.raking[0].spots.length);
  assert.deepEqual(raked, [600, 600, 600]);
}

// A copy does most harm when there's room for it and none to spare, and it can't be made if there's
// less. Another text fills the store, so that a short game will do.
async function addWithLittleRoom(tab) {
  const game = olderGame(2);
  for (const room of [1000, ...[100, 130, 160, 190].map(it => game.length + it)]) {
    const filler = "x".repeat(quota - game.length - room);
    await tab.open({ [gameKey]: game, filler }, "Afternoon 2");
    await tab.click("Add warm stone");
    await tab.reload("Afternoon 2");
    assert.match(await tab.text(), /Warm stone\s+2 out/, `with room for ${room} more`);
  }
}

// There's no room to set this one aside, so nothing is saved until it's erased.
async function eraseLongUnreadable(tab) {
  await tab.open({ [gameKey]: olderGame(400).slice(0, -1) }, "couldn't be read");
  for (const label of ["Warmth", "Write it down", "Journal", "Start over", "Erase it all"]) {
    await tab.click(label);
  }
  await tab.waitFor("Morning 1");
  for (const label of ["Warmth", "Write it down"]) await tab.click(label);
  await tab.reload("Afternoon 1");
  assert.ok(await tab.run(() => JSON.stringify(localStorage).length < 2000));
}

const game = olderGame(232);
const stores = [{ [gameKey]: game }, { [gameKey]: game, [`${gameKey}.replaced`]: game }];
await Promise.all([
  ...stores.map(stored => inChromium(screen, tab => playThreeDays(tab, 232, stored))),
  inChromium(screen, async tab => {
    await addWithLittleRoom(tab);
    await eraseLongUnreadable(tab);
  }),
]);
