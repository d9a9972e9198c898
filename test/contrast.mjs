#!/usr/bin/env node
// Turns on forced colors, which the page tests can't do, and measures the pixels that are drawn.
import assert from "node:assert/strict";
import { chantLink, withBrowser } from "./support/browser.mjs";

async function setTheme(page, scheme) {
  const forced = scheme ? [{ name: "forced-colors", value: "active" }, { name: "prefers-color-scheme", value: scheme }] : [];
  await page.send("Emulation.setEmulatedMedia", { features: [{ name: "prefers-reduced-motion", value: "reduce" }, ...forced] });
}

// This runs in the page. For each box it gives the luminance of what's behind, which is the
// commonest, and the contrast between that and the box's boldest pixel.
async function measure(png, boxes) {
  const picture = await createImageBitmap(new Blob([Uint8Array.from(atob(png), (c) => c.charCodeAt(0))]));
  const pen = new OffscreenCanvas(picture.width, picture.height).getContext("2d", { willReadFrequently: true });
  pen.drawImage(picture, 0, 0);
  const linear = (byte) => (byte <= 10 ? byte / 3295 : ((byte / 255 + 0.055) / 1.055) ** 2.4);
  return boxes.map(({ name, x, y, width, height }) => {
    const { data } = pen.getImageData(...[x, y, width, height].map((length) => Math.round(length * devicePixelRatio)));
    const lights = Float64Array.from({ length: data.length / 4 }, (_, at) =>
      0.05 + 0.2126 * linear(data[4 * at]) + 0.7152 * linear(data[4 * at + 1]) + 0.0722 * linear(data[4 * at + 2])).sort();
    const shades = [...Map.groupBy(lights, (light) => light.toFixed(2)).values()];
    const behind = shades.reduce((most, shade) => (shade.length > most.length ? shade : most)).at(-1);
    return { name, behind, contrast: Math.max(lights.at(-1) / behind, behind / lights[0]) };
  });
}

async function look(page, boxes) {
  const { data } = await page.send("Page.captureScreenshot");
  return page.run(`(${measure})("${data}", ${boxes})`);
}

const boxesOf = (selector) =>
  `[...document.querySelectorAll("${selector}")].map((it) => ({ name: "${selector}", ...it.getBoundingClientRect().toJSON() }))`;

async function openAt(open, width) {
  const page = await open(() => {});
  await page.send("Emulation.setDeviceMetricsOverride", { width, height: 900, deviceScaleFactor: 2, mobile: false });
  await setTheme(page);
  return page;
}

async function twoWordsStandOut(page, scheme) {
  await setTheme(page, scheme);
  const [ground] = await look(page, `[{ x: 0, y: 0, width: 16, height: 900 }]`);
  assert.equal(ground.contrast, 1, `the ${scheme} ground has no speckles`);
  assert.equal(ground.behind > 0.5, scheme === "light");

  for (const [selector, count] of [[".letter .glyph", 10], [".steps", 8], [".tools svg", 4], [".word .text", 2], [".controls svg", 4]]) {
    const parts = await look(page, boxesOf(selector));
    assert.equal(parts.filter((part) => part.contrast >= 7).length, count, `${selector}, in the ${scheme} theme`);
  }

  for (const selector of [".job", "[role=tab]"]) {
    const [chosen, ...others] = await look(page, boxesOf(selector));
    const standsApart = (other) => Math.max(chosen.behind / other.behind, other.behind / chosen.behind) >= 3;
    assert.ok(others.every(standsApart), `the chosen ${selector}, in the ${scheme} theme`);
  }
}

// This runs in the page. It finds every word, number, chalk letter, icon and drag handle in sight.
function legibleParts() {
  const top = [...document.querySelectorAll("dialog[open]")].at(-1) ?? document.body;
  const parts = [...top.querySelectorAll(".glyph, button svg, .sticker svg, .sung li > button, input")]
    .map((it) => [it, it, it.closest("[aria-label]")?.ariaLabel]);
  const texts = document.createTreeWalker(top, NodeFilter.SHOW_TEXT);
  for (let text; (text = texts.nextNode());) {
    const range = new Range();
    range.selectNode(text);
    if (/[\w✓★]/.test(text.data)) parts.push([text.parentElement, range, text.data]);
  }
  return parts.flatMap(([element, shape, name]) => {
    const { x, y, width, height } = shape.getBoundingClientRect();
    const front = document.elementFromPoint(x + width / 2, y + height / 2);
    const isInSight = width > 1 && element.checkVisibility({ opacityProperty: true }) && !element.closest(".sr-only")
      && (element.contains(front) || element.closest("svg, button, .sticker")?.parentElement.contains(front));

    // The rim of some text's box is left out, since what's round it would pass for ink.
    const rim = shape === element ? 0 : 0.15;
    const middle = { x: x + rim * width, y: y + rim * height, width: (1 - 2 * rim) * width, height: (1 - 2 * rim) * height };
    return isInSight ? [{ name: `${element.localName} “${name}”`, ...middle }] : [];
  });
}

async function harderToRead(page, screen) {
  await setTheme(page);
  const usual = await look(page, `(${legibleParts})()`);
  assert.ok(usual.length >= 4, screen);
  const faults = [];
  for (const scheme of ["light", "dark"]) {
    await setTheme(page, scheme);
    const forced = await look(page, `(${legibleParts})()`);
    assert.deepEqual(forced.map((part) => part.name), usual.map((part) => part.name));
    for (const [at, { name, contrast }] of forced.entries()) {
      if (contrast >= usual[at].contrast) continue;
      faults.push(`${screen}, ${scheme}: ${name} has ${contrast.toFixed(1)}, and usually ${usual[at].contrast.toFixed(1)}`);
    }
  }
  return faults;
}

async function pickAndSkip(page, words) {
  await page.pick(words);
  await page.skip();
}

// Each step leads to another of the page's screens.
const tour = {
  "an empty chant": () => {},
  "a wrong letter": (page) => pickAndSkip(page, "magpie in bee"),
  "a rewrite": async (page) => {
    await page.click(".sung li:last-child .rewrite");
    await page.type("very");
  },
  "Rub out's question": async (page) => {
    await page.click(".submit");
    await page.skip();
    await page.press("Rub out");
  },
  "an own chant's fortune": async (page) => {
    await page.click("dialog button");
    await pickAndSkip(page, "cherry pie");
  },
  "a gold star": async (page) => {
    await page.press("Rub out");
    await pickAndSkip(page, "magpie in your cherry pie");
  },
  "the book": (page) => page.click("[aria-label='My chant book']"),
  "How to play": async (page) => {
    await page.click(".album button");
    await page.click("[aria-label='How to play']");
  },
  "Make a circle": async (page) => {
    await page.click(".help button");
    await page.click(".make");
  },
  "a sent chant": async (page) => {
    await page.send("Page.navigate", { url: chantLink(`${page.url}?circle=1`, "bee in your cherry tea") });
    await page.waitUntil(`document.querySelector(".envelope")`);
  },
};

await withBrowser(async (open) => {
  const faults = [];
  for (const width of [1000, 390]) {
    const tourist = await openAt(open, width);
    for (const [screen, goThere] of Object.entries(tour)) {
      await goThere(tourist);
      faults.push(...await harderToRead(tourist, `${screen} at ${width}`));
    }
    await tourist.close();
  }
  assert.ok(faults.length === 0, faults.join("\n"));

  const page = await openAt(open, 1000);
  await page.pick("magpie in");
  await page.waitUntil(`document.querySelector(".stage").ariaLabel.endsWith("Fallen: PI.")`);
  for (const scheme of ["light", "dark"]) await twoWordsStandOut(page, scheme);
});
