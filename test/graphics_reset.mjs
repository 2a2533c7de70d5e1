#!/usr/bin/env node
// Restarts Chromium's graphics process under the map, which no page test can do.
import assert from "node:assert/strict";
import { setTimeout as sleep } from "node:timers/promises";
import { withChromium } from "./support/chromium.mjs";

// In valley 71, as a part of the map's width and height.
const elkPark = [520 / 1080, 502 / 720];

// This runs in the browser, which can read a PNG.
async function greatestDifference(pictures) {
  const [before, after] = await Promise.all(pictures.map(async (base64) => {
    const image = await createImageBitmap(new Blob([Uint8Array.from(atob(base64), (c) => c.charCodeAt(0))]));
    const pen = new OffscreenCanvas(image.width, image.height).getContext("2d", { willReadFrequently: true });
    pen.drawImage(image, 0, 0);
    return pen.getImageData(0, 0, image.width, image.height).data;
  }));
  return before.reduce((most, value, index) => Math.max(most, Math.abs(value - after[index])), 0);
}

await withChromium(async (address, send) => {
  const { targetId } = await send("Target.createTarget", { url: "about:blank" });
  const { sessionId } = await send("Target.attachToTarget", { targetId, flatten: true });
  const tab = (method, params) => send(method, params, sessionId);

  async function run(expression) {
    const reply = await tab("Runtime.evaluate", { expression, returnByValue: true, awaitPromise: true });
    assert.equal(reply.exceptionDetails, undefined);
    return reply.result.value;
  }

  const resize = (width, height, deviceScaleFactor) =>
    tab("Emulation.setDeviceMetricsOverride", { width, height, deviceScaleFactor, mobile: false });
  const mapBox = () => run(`document.querySelector("canvas").getBoundingClientRect().toJSON()`);
  const nextFrame = () => run("new Promise(requestAnimationFrame)");

  // Reading the canvas's own pixels would take it off the GPU, so this looks at the screen.
  async function pictureAfterASecond() {
    await sleep(1000);
    await nextFrame();
    const { x, y, width, height } = await mapBox();
    const clip = { x: x + 12, y: y + 12, width: width - 24, height: height - 24, scale: 1 };
    return (await tab("Page.captureScreenshot", { clip })).data;
  }

  async function click([across, down]) {
    const { x, y, width, height } = await mapBox();
    const at = { x: x + across * width, y: y + down * height, button: "left", clickCount: 1 };
    for (const type of ["mousePressed", "mouseReleased"]) await tab("Input.dispatchMouseEvent", { type, ...at });
  }

  async function resetGraphics(meanwhile) {
    await run(`void (window.restored = new Promise((resolve) =>
      document.querySelector("canvas").addEventListener("contextrestored", resolve)))`);
    await send("Browser.crashGpuProcess");
    await meanwhile?.();
    await run("window.restored");
  }

  // A new graphics process may round a color the other way, so that much is allowed.
  async function expectRecovery(when, reset = resetGraphics) {
    const before = await pictureAfterASecond();
    await reset();
    const pictures = JSON.stringify([before, await pictureAfterASecond()]);
    const difference = await run(`(${greatestDifference})(${pictures})`);
    assert.ok(difference <= 1, `the map should be as it was ${when}, but a color is off by ${difference}`);
  }

  // With less motion, every frame of a scene is the same picture.
  await tab("Emulation.setEmulatedMedia", { features: [{ name: "prefers-reduced-motion", value: "reduce" }] });
  await resize(1366, 768, 1);
  await tab("Page.navigate", { url: address });
  while (!(await run(`document.querySelector("canvas")?.width > 300`))) await sleep(100);

  await expectRecovery("on the first morning");
  await click(elkPark);
  assert.equal(await run(`document.querySelector(".bill h3 span").textContent`), "Elk Park");

  await expectRecovery("with a route on it");

  // A march paints the ground on the second of two canvases, and a new size on the first again.
  await click(elkPark);
  await sleep(2000);
  await expectRecovery("after a march");
  await resize(390, 844, 2);
  await expectRecovery("on a phone");

  // The browser doesn't restore these canvases until they're shown again.
  await expectRecovery("in a tab that was hidden at the time", async () => {
    const other = await send("Target.createTarget", { url: "about:blank" });
    while (!(await run("document.hidden"))) await sleep(100);
    await resetGraphics(async () => {
      await sleep(1000);
      await send("Target.closeTarget", other);
      await tab("Page.bringToFront");
    });
  });
});
