#!/usr/bin/env node
// After the browser resets its graphics, each picture of a walk is found just as it is without.
import assert from "node:assert/strict";
import { typoCode, withBrowser } from "../test/chromium.mjs";

const titles = ["Clue 1 of 2", "Clue 2 of 2", "Will you mary me?"];

async function walk(tab, atGate, atFind) {
  await tab.visit(typoCode);
  await tab.click("Step into the garden");
  await atGate();
  for (const title of titles) {
    await tab.click("Lead me there");
    await tab.see(title);
    await atFind(title);
  }
}

const pictures = {};
await withBrowser(async (openTab) => {
  const tab = await openTab();
  await walk(tab, () => {}, async (title) => (pictures[title] = await tab.settledPicture()));
});

await withBrowser(async (openTab) => {
  const tab = await openTab();
  await walk(tab, () => tab.resetGraphics(), (title) => tab.expectPicture(title, pictures[title]));
  await tab.resetGraphics();
  await tab.expectPicture("the message", pictures[titles[2]]);
  assert.equal(await tab.count("button.find"), 3);
});
