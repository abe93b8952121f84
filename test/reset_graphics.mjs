#!/usr/bin/env node
// After the browser resets its graphics, the preview and a found picture come back by themselves.
import assert from "node:assert/strict";
import { typoCode, withBrowser } from "./chromium.mjs";

await withBrowser(async (openTab) => {
  const tab = await openTab();
  const draft = async () => [await tab.message(), await tab.storedDraft()];
  await tab.visit();
  await tab.typeMessage("Tea at four?");
  const [picture, before] = [await tab.settledPicture(), await draft()];
  await tab.resetGraphics();
  await tab.expectPicture("the preview", picture);
  await tab.see("The message, from its spot");
  assert.deepEqual(await draft(), before);
  assert.equal(before[0], "Tea at four?");
});

await withBrowser(async (openTab) => {
  const tab = await openTab();
  await tab.visit(typoCode);
  for (const control of ["Step into the garden", "Lead me there"]) await tab.click(control);
  await tab.see("Clue 1 of 2");
  const picture = await tab.settledPicture();
  for (const time of ["once", "twice"]) {
    await tab.resetGraphics();
    await tab.expectPicture(`the house, reset ${time},`, picture);
  }
});
