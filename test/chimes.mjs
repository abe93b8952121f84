#!/usr/bin/env node
// Each find rings once, unless the chimes are off, and carrying on rings nothing.
import assert from "node:assert/strict";
import { typoCode, withBrowser } from "./chromium.mjs";

function countNotes() {
  const start = OscillatorNode.prototype.start;
  window.notes = [];
  OscillatorNode.prototype.start = function (time) {
    window.notes.push(time);
    start.call(this, time);
  };
}

// Gives the number of notes since it was last asked. A few frames pass first, in case one is late.
async function takeNotes(tab) {
  await tab.settleFrames();
  return tab.run(() => window.notes.splice(0).length);
}

await withBrowser(async (openTab) => {
  const tab = await openTab();
  await tab.send("Page.enable");
  await tab.send("Page.addScriptToEvaluateOnNewDocument", { source: `(${countNotes})()` });
  await tab.visit(typoCode);
  for (const [control, title, notes] of [
    ["Step into the garden", "Clue 1 of 2", 3],
    ["Chimes", "Clue 2 of 2", 0],
    ["Chimes", "Will you mary me?", 8],
  ]) {
    await tab.click(control);
    await tab.click("Lead me there");
    await tab.see(title);
    assert.equal(await takeNotes(tab), notes, title);
  }

  await tab.send("Page.reload");
  await tab.click("Carry on");
  await tab.see("Will you mary me?");
  assert.equal(await takeNotes(tab), 0);
});
