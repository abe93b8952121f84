// Drives the built site in Chromium, for what a page test can't do: hear a note, follow a link into
// a new tab, refuse to copy, or restart the GPU's process (`lose_gpu` only takes WebGPU away). The
// canvases are on an emulated GPU.
import { spawn } from "node:child_process";
import { once } from "node:events";
import { mkdtemp, readFile, rm } from "node:fs/promises";
import { createServer } from "node:http";
import { tmpdir } from "node:os";
import { extname, join } from "node:path";
import { setTimeout as sleep } from "node:timers/promises";

// It has a house with "Our first flat", then "Nearly there", and then "Will you mary me?".
export const typoCode =
  "AlNhbf5Kb_5PdXIgZmlyc3QgZmxhdP5OZWFybHkgdGhlcmX-_wEATQMoKHjIyCjIbihuyMj9_v7_" +
  "V2lsbCB5b3UgbWFyeSBtZT_fTTvE";

const flags = [
  "--headless",
  "--no-sandbox",
  "--remote-debugging-pipe",
  "--use-gl=angle",
  "--use-angle=swiftshader",
  "--enable-unsafe-swiftshader",
  "--ignore-gpu-blocklist",
  "--enable-gpu-rasterization",
  // Otherwise Chromium gives up on the GPU after three resets.
  "--disable-gpu-process-crash-limit",
  // The breeze and the lights hold still, so that two pictures can be compared.
  "--force-prefers-reduced-motion",
];

const types = { ".html": "text/html", ".js": "text/javascript", ".css": "text/css" };
const patience = 60_000;

// Runs `steps` in a browser with nothing saved.
export async function withBrowser(steps) {
  const server = createServer(async (request, response) => {
    const path = request.url === "/" ? "/index.html" : request.url;
    const body = await readFile(join(process.env.SITE, path)).catch(() => null);
    response.writeHead(body ? 200 : 404, { "content-type": types[extname(path)] ?? "text/plain" });
    response.end(body);
  });
  await once(server.listen(0, "127.0.0.1"), "listening");

  const profile = await mkdtemp(join(tmpdir(), "garden-"));
  const program = process.env.CHROME_PATH ?? "chromium";
  const chromium = spawn(program, [...flags, `--user-data-dir=${profile}`], {
    stdio: ["ignore", "ignore", "ignore", "pipe", "pipe"],
  });
  const ended = once(chromium, "exit");
  const send = connect(chromium);
  try {
    await steps(() => Tab.open(send, `http://127.0.0.1:${server.address().port}/`));
  } finally {
    send("Browser.close");
    await ended;
    server.close();
    await rm(profile, { recursive: true, maxRetries: 10 });
  }
}

// DevTools' messages are JSON, each ended by a zero byte.
function connect(chromium) {
  const waiting = [];
  let unread = "";
  chromium.stdio[4].setEncoding("utf8").on("data", (text) => {
    const messages = (unread + text).split("\0");
    unread = messages.pop();
    for (const message of messages.map((it) => JSON.parse(it))) waiting[message.id]?.(message);
  });

  return async (method, params = {}, sessionId) => {
    const { promise, resolve } = Promise.withResolvers();
    const id = waiting.push(resolve) - 1;
    chromium.stdio[3].write(`${JSON.stringify({ id, method, params, sessionId })}\0`);
    const { result, error } = await promise;
    if (error) throw new Error(`${method}: ${error.message}`);
    return result;
  };
}

// Gives the first answer of `condition` that isn't false or missing.
export async function until(what, condition) {
  const deadline = Date.now() + patience;
  for (;;) {
    const answer = await condition();
    if (answer) return answer;
    if (Date.now() > deadline) throw new Error(`gave up waiting until ${what}`);
    await sleep(100);
  }
}

// Whether all but one pixel in 500 is about the same. Night never quite finishes falling.
function areAlike(one, other) {
  const changed = one.filter((level, index) => Math.abs(level - other[index]) > 24).length;
  return one.length === other.length && changed < one.length / 500;
}

class Tab {
  static async open(send, home) {
    const { targetId } = await send("Target.createTarget", { url: "about:blank" });
    return Tab.attach(send, home, targetId);
  }

  static async attach(send, home, targetId) {
    const { sessionId } = await send("Target.attachToTarget", { targetId, flatten: true });
    const tab = Object.assign(new Tab(), { home, sendToBrowser: send });
    tab.send = (method, params) => send(method, params, sessionId);
    const screen = { width: 400, height: 400, deviceScaleFactor: 1, mobile: false };
    await tab.send("Emulation.setDeviceMetricsOverride", screen);
    return tab;
  }

  // Calls a function in the page.
  async run(code, ...values) {
    const expression = `(${code})(...${JSON.stringify(values)})`;
    const options = { expression, awaitPromise: true, returnByValue: true };
    const { result, exceptionDetails } = await this.send("Runtime.evaluate", options);
    if (exceptionDetails) throw new Error(result.description);
    return result.value;
  }

  async visit(code = "") {
    await this.send("Page.navigate", { url: code ? `${this.home}#${code}` : this.home });
    await this.see(code ? "the scraps line up" : "Replant");
  }

  text() {
    return this.run(() => document.body?.innerText ?? "");
  }

  see(words) {
    return until(`"${words}" shows`, async () => (await this.text()).includes(words));
  }

  click(label) {
    const press = (label) => {
      const controls = [...document.querySelectorAll("a, button")];
      const control = controls.find((it) => (it.ariaLabel ?? it.textContent) === label);
      control?.click();
      return control !== undefined;
    };
    return until(`"${label}" can be chosen`, () => this.run(press, label));
  }

  // Clicks a link with Ctrl held, and gives the tab that opens.
  async openInNewTab(label) {
    const middleOf = (label) => {
      const link = [...document.links].find((it) => it.textContent === label);
      const { x, y, width, height } = link.getBoundingClientRect();
      return { x: x + width / 2, y: y + height / 2 };
    };
    const ctrl = 2;
    const press = { ...(await this.run(middleOf, label)), button: "left", clickCount: 1 };
    for (const type of ["mousePressed", "mouseReleased"]) {
      await this.send("Input.dispatchMouseEvent", { ...press, type, modifiers: ctrl });
    }

    const { targetId } = await until("a new tab opens", async () => {
      const { targetInfos } = await this.sendToBrowser("Target.getTargets");
      return targetInfos.find((it) => !it.attached && it.url.startsWith(this.home));
    });
    const tab = await Tab.attach(this.sendToBrowser, this.home, targetId);
    await tab.send("Page.bringToFront");
    return tab;
  }

  count(selector) {
    return this.run((selector) => document.querySelectorAll(selector).length, selector);
  }

  storeDraft(code) {
    return this.run((code) => localStorage.setItem("draft", JSON.stringify(code)), code);
  }

  storedDraft() {
    return this.run(() => localStorage.getItem("draft"));
  }

  message() {
    return this.run(() => document.querySelector("textarea").value);
  }

  async typeMessage(text) {
    await this.run(() => document.querySelector("textarea").select());
    await this.send("Input.insertText", { text });
  }

  crashGraphics() {
    return this.sendToBrowser("Browser.crashGpuProcess");
  }

  // Waits until the page has painted, and that has reached the screen.
  async settleFrames() {
    await this.run(async () => {
      for (let frame = 0; frame < 3; frame++) await new Promise(requestAnimationFrame);
    });
    await this.send("Page.captureScreenshot");
  }

  async gpuProcess() {
    const { processInfo } = await this.sendToBrowser("SystemInfo.getProcessInfo");
    return processInfo.find((it) => it.type === "GPU")?.id;
  }

  // Restarts the GPU's process at once, and waits until the page is being drawn by the new one. A
  // canvas that hasn't had its first frame has nothing to lose, but any other has to be given back.
  async restartGpu() {
    const crashed = await until("there's a GPU", () => this.gpuProcess());
    await this.run(() => {
      window.canvasState = "kept";
      addEventListener("contextlost", () => (window.canvasState = "lost"), { capture: true });
      addEventListener("contextrestored", () => (window.canvasState = "back"), { capture: true });
    });
    await this.crashGraphics();
    await until("the GPU restarts", async () => ((await this.gpuProcess()) ?? crashed) !== crashed);
    await this.settleFrames();
    await until("the canvas isn't lost", () => this.run(() => window.canvasState !== "lost"));
  }

  // The same, once the canvas has been painted, so that it's sure to be lost and given back.
  async resetGraphics() {
    await this.settleFrames();
    await this.restartGpu();
    await until("the canvas is given back", () => this.run(() => window.canvasState === "back"));
  }

  async whileHidden(steps) {
    const cover = await this.sendToBrowser("Target.createTarget", { url: "about:blank" });
    await until("the tab is hidden", () => this.run(() => document.hidden));
    await steps();
    await this.sendToBrowser("Target.closeTarget", cover);
    await this.send("Page.bringToFront");
  }

  // The window's pixels. They come from a screenshot, since Chromium may take a canvas off the GPU
  // once it has been read from.
  async picture() {
    const decode = async (png) => {
      const image = await createImageBitmap(new Blob([Uint8Array.fromBase64(png)]));
      const copy = new OffscreenCanvas(image.width, image.height);
      const pen = copy.getContext("2d", { willReadFrequently: true });
      pen.drawImage(image, 0, 0);
      return new Uint8Array(pen.getImageData(0, 0, copy.width, copy.height).data).toBase64();
    };
    const { data } = await this.send("Page.captureScreenshot");
    return Buffer.from(await this.run(decode, data), "base64");
  }

  async settledPicture() {
    let last = await this.picture();
    await until("the garden is still", async () => {
      await sleep(1000);
      const earlier = last;
      last = await this.picture();
      return areAlike(earlier, last);
    });
    return last;
  }

  expectPicture(what, expected) {
    return until(`${what} is painted as before`, async () => {
      return areAlike(await this.picture(), expected);
    });
  }
}
