#!/usr/bin/env node
// If the browser won't copy the link, the page says so, and leaves it there to be copied by hand.
import assert from "node:assert/strict";
import { withBrowser } from "./chromium.mjs";

// A page has an older way of copying to fall back on, so both are refused.
function refuseToCopy() {
  navigator.clipboard.writeText = () => Promise.reject(new DOMException("No", "NotAllowedError"));
  document.execCommand = () => false;
}

await withBrowser(async (openTab) => {
  const tab = await openTab();
  await tab.visit();
  await tab.run(refuseToCopy);
  const link = await tab.run(() => document.querySelector("footer a").href);
  for (const control of ["Get the link", "Copy the link"]) await tab.click(control);
  await tab.see("This browser wouldn’t copy it. Select the link and copy it yourself.");
  assert.ok(!(await tab.text()).includes("Copied."));
  assert.equal(await tab.run(() => document.querySelector("dialog[open] input").value), link);
});
