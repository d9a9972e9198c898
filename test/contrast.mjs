#!/usr/bin/env node
// Turns on forced colors, which the page tests can't do, and measures the pixels that are drawn.
import assert from "node:assert/strict";
import { withBrowser } from "./support/browser.mjs";

async function setTheme(page, scheme) {
  const forced = scheme ? [{ name: "forced-colors", value: "active" }, { name: "prefers-color-scheme", value: scheme }] : [];
  await page.send("Emulation.setEmulatedMedia", { features: [{ name: "prefers-reduced-motion", value: "reduce" }, ...forced] });
}

// This runs in the page. For each box it gives the luminance of what's behind, which is most of the
// box, and the contrast between that and the box's boldest pixel.
async function measure(png, boxes) {
  const picture = await createImageBitmap(new Blob([Uint8Array.from(atob(png), (c) => c.charCodeAt(0))]));
  const pen = new OffscreenCanvas(picture.width, picture.height).getContext("2d", { willReadFrequently: true });
  pen.drawImage(picture, 0, 0);
  const linear = (byte) => (byte <= 10 ? byte / 3295 : ((byte / 255 + 0.055) / 1.055) ** 2.4);
  return boxes.map(({ name, x, y, width, height }) => {
    const { data } = pen.getImageData(...[x, y, width, height].map((length) => Math.round(length * devicePixelRatio)));
    const lights = Float64Array.from({ length: data.length / 4 }, (_, at) =>
      0.05 + 0.2126 * linear(data[4 * at]) + 0.7152 * linear(data[4 * at + 1]) + 0.0722 * linear(data[4 * at + 2])).sort();
    const behind = lights[lights.length >> 1];
    return { name, behind, contrast: Math.max(lights.at(-1) / behind, behind / lights[0]) };
  });
}

async function look(page, boxes) {
  const { data } = await page.send("Page.captureScreenshot");
  return page.run(`(${measure})("${data}", ${boxes})`);
}

const boxesOf = (selector) =>
  `[...document.querySelectorAll("${selector}")].map((it) => ({ name: "${selector}", ...it.getBoundingClientRect().toJSON() }))`;

async function openAt(open, width) {
  const page = await open(() => {});
  await page.send("Emulation.setDeviceMetricsOverride", { width, height: 900, deviceScaleFactor: 2, mobile: false });
  await setTheme(page);
  return page;
}

async function twoWordsStandOut(page, scheme) {
  await setTheme(page, scheme);
  const [ground] = await look(page, `[{ x: 0, y: 0, width: 16, height: 900 }]`);
  assert.equal(ground.contrast, 1, `the ${scheme} ground has no speckles`);
  assert.equal(ground.behind > 0.5, scheme === "light");

  for (const [selector, count] of [[".letter .glyph", 10], [".steps", 8], [".tools svg", 4], [".word .text", 2], [".controls svg", 4]]) {
    const parts = await look(page, boxesOf(selector));
    assert.equal(parts.filter((part) => part.contrast >= 7).length, count, `${selector}, in the ${scheme} theme`);
  }

  for (const selector of [".job", "[role=tab]"]) {
    const [chosen, ...others] = await look(page, boxesOf(selector));
    const standsApart = (other) => Math.max(chosen.behind / other.behind, other.behind / chosen.behind) >= 3;
    assert.ok(others.every(standsApart), `the chosen ${selector}, in the ${scheme} theme`);
  }
}

await withBrowser(async (open) => {
  const page = await openAt(open, 1000);
  await page.pick("magpie in");
  await page.waitUntil(`document.querySelector(".stage").ariaLabel.endsWith("Fallen: PI.")`);
  for (const scheme of ["light", "dark"]) await twoWordsStandOut(page, scheme);
});
