#!/usr/bin/env node
// Ctrl+click on Try the walk opens the garden in a new tab, where it's walked as a recipient would.
import assert from "node:assert/strict";
import { withBrowser } from "./chromium.mjs";

await withBrowser(async (openTab) => {
  const sender = await openTab();
  await sender.visit();
  await sender.typeMessage("Move in?");
  await sender.see("8 / 80");
  const link = await sender.run(() => document.querySelector("footer a").href);

  const tab = await sender.openInNewTab("Try the walk");
  await tab.click("Step into the garden");
  await tab.see("Lead me there");
  assert.equal(await tab.run(() => location.href), link);
  assert.equal(await tab.count(".unfound"), 4);
  assert.equal(await tab.count("[aria-label='Back to editing']"), 0);

  assert.equal(await sender.run(() => location.href), sender.home);
  assert.equal(await sender.message(), "Move in?");
});
