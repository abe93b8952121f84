#!/usr/bin/env node
// Whenever and however often the browser resets its graphics, every screen looks as it does with no
// reset.
import { setTimeout as sleep } from "node:timers/promises";
import { typoCode, withBrowser } from "../test/chromium.mjs";

// Each has what to do, and some words that show once it's done.
const steps = [
  [(tab) => tab.typeMessage("Tea at four?"), "12 / 80"],
  [(tab) => tab.click("Remove this clue"), "Add a clue"],
  [(tab) => tab.click("Try the walk"), "the scraps line up"],
  [(tab) => tab.click("Step into the garden"), "Lead me there"],
  [(tab) => tab.click("Lead me there"), "Clue 1 of 1"],
  [(tab) => tab.click("Lead me there"), "You’re standing exactly here."],
  [(tab) => tab.click("Back to editing"), "Replant"],
];

const moments = {
  "just after": async (tab, step) => {
    await step();
    await tab.restartGpu();
  },
  "on the first frames after": async (tab, step) => {
    await step();
    await tab.resetGraphics();
  },
  "just before": async (tab, step) => {
    await tab.crashGraphics();
    await step();
  },
  "three times around": async (tab, step) => {
    await tab.crashGraphics();
    await sleep(200);
    await step();
    await tab.crashGraphics();
    await sleep(500);
    await tab.crashGraphics();
  },
  "out of sight, after": async (tab, step) => {
    await step();
    await tab.whileHidden(async () => {
      await tab.crashGraphics();
      await sleep(2000);
    });
  },
};

function play(take, look) {
  return withBrowser(async (openTab) => {
    const tab = await openTab();
    await tab.visit();
    await tab.storeDraft(typoCode);
    await tab.visit();
    for (const [index, [step, words]] of steps.entries()) {
      await take(tab, () => step(tab));
      await tab.see(words);
      await look(tab, index);
    }
  });
}

const pictures = [];
await play((_, step) => step(), async (tab) => pictures.push(await tab.settledPicture()));
for (const [moment, take] of Object.entries(moments)) {
  await play(take, (tab, index) => {
    return tab.expectPicture(`the garden, reset ${moment} step ${index + 1},`, pictures[index]);
  });
}
