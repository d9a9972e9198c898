#!/usr/bin/env node
// Enlarges the browser's default font, which the page tests can't do, and looks for the controls.
import assert from "node:assert/strict";
import { withBrowser } from "./support/browser.mjs";

async function setScreen(page, width, fontSize) {
  await page.send("Page.setFontSizes", { fontSizes: { standard: fontSize } });
  await page.send("Emulation.setDeviceMetricsOverride", { width, height: 800, deviceScaleFactor: 1, mobile: true });
  await page.waitUntil(`getComputedStyle(document.documentElement).fontSize === "${fontSize}px"`);
}

const boxesOf = (page, selector) =>
  page.run(`[...document.querySelectorAll("${selector}")].map((it) => ({ name: it.innerText, ...it.getBoundingClientRect().toJSON() }))`);

const overlap = (a, b) => a.left < b.right && b.left < a.right && a.top < b.bottom && b.top < a.bottom;

async function tap(page, box) {
  const touchPoints = [{ x: box.x + box.width / 2, y: box.y + box.height / 2 }];
  await page.send("Input.dispatchTouchEvent", { type: "touchStart", touchPoints });
  await page.send("Input.dispatchTouchEvent", { type: "touchEnd", touchPoints: [] });
}

async function hintCanBeTapped(page, width, first) {
  const buttons = await boxesOf(page, ".controls button");
  assert.deepEqual(buttons.map((it) => it.name), [first, "Take back", "Rub out", "Hint"]);
  assert.deepEqual(buttons.filter((it) => it.left < 0 || it.right > width), [], `at ${width} wide`);
  assert.deepEqual(buttons.filter((it) => buttons.some((other) => other !== it && overlap(it, other))), []);
  await tap(page, buttons[3]);
  await page.waitUntil(`document.querySelector(".coach").innerText.startsWith("Psst!")`);
}

await withBrowser(async (open) => {
  const home = await open(() => {});
  for (const circle of [1, 12]) {
    for (const [width, fontSize] of [[390, 24], [320, 24], [360, 20]]) {
      const page = await open(() => {}, `${home.url}?circle=${circle}`);
      await setScreen(page, width, fontSize);
      await hintCanBeTapped(page, width, "Sing it");
      await page.pick(circle === 1 ? "magpie in your cherry" : "a shiny satellite whizzed");
      await hintCanBeTapped(page, width, "Skip");
      await page.close();
    }
  }
});
