#!/usr/bin/env node
// Restarts Chromium's graphics process under the map, which no page test can do.
import assert from "node:assert/strict";
import { setTimeout as sleep } from "node:timers/promises";
import { withChromium } from "./support/chromium.mjs";

// In valley 71, as a part of the map's width and height.
const elkPark = [520 / 1080, 502 / 720];

await withChromium(async (address, send) => {
  const { targetId } = await send("Target.createTarget", { url: "about:blank" });
  const { sessionId } = await send("Target.attachToTarget", { targetId, flatten: true });
  const tab = (method, params) => send(method, params, sessionId);

  async function run(expression) {
    const reply = await tab("Runtime.evaluate", { expression, returnByValue: true, awaitPromise: true });
    assert.equal(reply.exceptionDetails, undefined);
    return reply.result.value;
  }

  const resize = (width, height, deviceScaleFactor) =>
    tab("Emulation.setDeviceMetricsOverride", { width, height, deviceScaleFactor, mobile: false });
  const mapBox = () => run(`document.querySelector("canvas").getBoundingClientRect().toJSON()`);
  const nextFrame = () => run("new Promise(requestAnimationFrame)");

  // Reading the canvas's own pixels would take it off the GPU, so this looks at the screen.
  async function pictureAfterASecond() {
    await sleep(1000);
    await nextFrame();
    const { x, y, width, height } = await mapBox();
    const clip = { x: x + 12, y: y + 12, width: width - 24, height: height - 24, scale: 1 };
    return (await tab("Page.captureScreenshot", { clip })).data;
  }

  async function click([across, down]) {
    const { x, y, width, height } = await mapBox();
    const at = { x: x + across * width, y: y + down * height, button: "left", clickCount: 1 };
    for (const type of ["mousePressed", "mouseReleased"]) await tab("Input.dispatchMouseEvent", { type, ...at });
  }

  async function resetGraphics() {
    await run(`void (window.restored = new Promise((resolve) =>
      document.querySelector("canvas").addEventListener("contextrestored", resolve)))`);
    await send("Browser.crashGpuProcess");
    await run("window.restored");
  }

  async function expectRecovery(when) {
    const before = await pictureAfterASecond();
    assert.ok(before === (await pictureAfterASecond()), `the map should stand still ${when}`);
    await resetGraphics();
    assert.ok(before === (await pictureAfterASecond()), `the map should be as it was ${when}`);
  }

  // With less motion, every frame of a scene is the same picture.
  await tab("Emulation.setEmulatedMedia", { features: [{ name: "prefers-reduced-motion", value: "reduce" }] });
  await resize(1366, 768, 1);
  await tab("Page.navigate", { url: address });
  while (!(await run(`document.querySelector("canvas")?.width > 300`))) await sleep(100);

  await expectRecovery("on the first morning");
  await click(elkPark);
  assert.equal(await run(`document.querySelector(".bill h3 span").textContent`), "Elk Park");
});
