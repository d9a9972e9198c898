#!/usr/bin/env node
// Enlarges the browser's default font, which the page tests can't do, and looks for the controls.
import assert from "node:assert/strict";
import { refuseToCopy, withBrowser } from "./support/browser.mjs";

async function setScreen(page, width, fontSize) {
  await page.send("Page.setFontSizes", { fontSizes: { standard: fontSize } });
  await page.send("Emulation.setDeviceMetricsOverride", { width, height: 800, deviceScaleFactor: 1, mobile: true });
  await page.waitUntil(`getComputedStyle(document.documentElement).fontSize === "${fontSize}px"`);
}

const boxesOf = (page, selector) =>
  page.run(`[...document.querySelectorAll("${selector}")].map((it) => ({ name: it.innerText, ...it.getBoundingClientRect().toJSON() }))`);

const overlap = (a, b) => a.left < b.right && b.left < a.right && a.top < b.bottom && b.top < a.bottom;

async function tap(page, box) {
  const touchPoints = [{ x: box.x + box.width / 2, y: box.y + box.height / 2 }];
  await page.send("Input.dispatchTouchEvent", { type: "touchStart", touchPoints });
  await page.send("Input.dispatchTouchEvent", { type: "touchEnd", touchPoints: [] });
}

async function hintCanBeTapped(page, width, first) {
  const buttons = await boxesOf(page, ".controls button");
  assert.deepEqual(buttons.map((it) => it.name), [first, "Take back", "Rub out", "Hint"]);
  assert.deepEqual(buttons.filter((it) => it.left < 0 || it.right > width), [], `at ${width} wide`);
  assert.deepEqual(buttons.filter((it) => buttons.some((other) => other !== it && overlap(it, other))), []);
  await tap(page, buttons[3]);
  await page.waitUntil(`document.querySelector(".coach").innerText.startsWith("Psst!")`);
}

// This runs in the page. It scrolls to each control as a finger could, and lists those that then
// stick out of the screen, can't be touched, or are one of the chant's buttons and too small for
// its label.
function controlsOutOfReach(width) {
  const top = [...document.querySelectorAll("dialog[open]")].at(-1) ?? document;
  const controls = [...top.querySelectorAll("button, input, textarea")]
    .filter((it) => it.checkVisibility() && !it.closest("[inert]"));
  const middle = (it) => {
    const box = it.getBoundingClientRect();
    return [box.x + box.width / 2, box.y + box.height / 2];
  };
  return controls.filter((control) => {
    for (let holder = control.parentElement; holder !== document.body; holder = holder.parentElement) {
      const { overflowX, overflowY } = getComputedStyle(holder);
      const [across, down] = middle(control).map((at, axis) => at - middle(holder)[axis]);
      holder.scrollBy(/auto|scroll/.test(overflowX) ? across : 0, /auto|scroll/.test(overflowY) ? down : 0);
    }
    scrollBy(0, middle(control)[1] - 400);
    const box = control.getBoundingClientRect();
    const isTouched = control.disabled || control.contains(document.elementFromPoint(...middle(control)));
    const spills = control.closest(".controls") && control.scrollWidth > control.clientWidth;
    return box.left < 0 || box.right > width || box.top < 0 || box.bottom > 800 || !isTouched || spills;
  }).map((it) => it.ariaLabel ?? it.innerText.replaceAll("\n", " "));
}

// The layout changes at 34, 56 and 76 times the font's size, and is tightest just past each.
async function allCanBeReached(page, screen) {
  const faults = [];
  for (const fontSize of [16, 18, 20, 22, 24]) {
    for (const width of [320, 340, 360, 390, 430, 480, 34 * fontSize + 1, 56 * fontSize + 1, 76 * fontSize + 1]) {
      await setScreen(page, width, fontSize);
      const names = await page.run(`(${controlsOutOfReach})(${width})`);
      const isTooWide = `[...document.querySelectorAll("html, dialog")].some((it) => it.scrollWidth > it.clientWidth)`;
      if (await page.run(isTooWide)) names.push("it scrolls sideways");
      if (names.length > 0) faults.push(`${screen}, ${width} wide with text of ${fontSize}: ${names.join("; ")}`);
    }
  }
  return faults;
}

// Each step leads to another of the page's screens, with the longest labels that it can have.
const tour = {
  "an empty chant": () => {},
  "a rewrite": async (page) => {
    await page.write("a shiny satellite whizzed into the silver characteristically");
    await page.skip();
    await page.click(".sung li:last-child .rewrite");
  },
  "Rub out's question": (page) => page.press("Rub out"),
  "a fortune": async (page) => {
    await page.send("Input.dispatchKeyEvent", { type: "keyDown", key: "Escape", windowsVirtualKeyCode: 27 });
    await page.press("Take back");
    await page.write("twinkling Christmas");
    await page.skip();
    await page.waitUntil(`document.querySelector(".fortune")`);
  },
  "the book": (page) => page.click("[aria-label='My chant book']"),
  "a link to copy": (page) => page.click(".album .send"),
  "a sent chant": async (page) => {
    await page.send("Page.navigate", { url: await page.run(`document.querySelector("textarea").value`) });
    await page.waitUntil(`document.querySelector(".envelope")`);
  },
  "How to play": (page) => page.click("[aria-label='How to play']"),
  "Make a circle": async (page) => {
    await page.click(".help .primary");
    await page.click(".make");
  },
  "a homemade circle": async (page) => {
    await page.send("Page.navigate", { url: page.url.replace("=12", "=lumberjack-physicist-7") });
    await page.waitUntil(`document.querySelector(".share")`);
  },
};

await withBrowser(async (open) => {
  const home = await open(() => {});
  const tourist = await open(refuseToCopy, `${home.url}?circle=12`);
  await tourist.send("Emulation.setEmulatedMedia", { features: [{ name: "prefers-reduced-motion", value: "reduce" }] });
  const faults = [];
  for (const [screen, goThere] of Object.entries(tour)) {
    await goThere(tourist);
    faults.push(...await allCanBeReached(tourist, screen));
  }
  assert.equal(faults.join("\n"), "");

  for (const circle of [1, 12]) {
    for (const [width, fontSize] of [[390, 24], [320, 24], [360, 20]]) {
      const page = await open(() => {}, `${home.url}?circle=${circle}`);
      await setScreen(page, width, fontSize);
      await hintCanBeTapped(page, width, "Sing it");
      await page.pick(circle === 1 ? "magpie in your cherry settee greedy flea" : "a shiny satellite whizzed into the silver");
      await hintCanBeTapped(page, width, "Skip");
      await page.close();
    }
  }
});
