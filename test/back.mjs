#!/usr/bin/env node
// Follows a friend's link, plays on, and goes Back and Forward. A real browser keeps the page that
// was left and shows it again as it was, which no page test does.
import assert from "node:assert/strict";
import { chantLink, withBrowser } from "./support/browser.mjs";

// This runs in the page.
function noticeReturns() {
  window.returns = 0;
  addEventListener("pageshow", (event) => { if (event.persisted) setTimeout(() => { returns += 1 }) });
}

const pilot = "magpie in your cherry pie";

// Leaves by `go`, and waits until the next page is showing.
async function leave(page, go, arrived) {
  await page.waitUntil(`document.readyState === "complete"`);
  await page.run("window.isLeft = true; addEventListener('pageshow', () => { isLeft = false })");
  await go();
  await page.waitUntil(`!window.isLeft && document.querySelector(".tile") && ${arrived}`);
}

const follow = (page) =>
  leave(page, () => page.send("Page.navigate", { url: chantLink(page.url, pilot) }), `document.querySelector(".envelope")`);
const reload = (page) => leave(page, () => page.send("Page.reload"), "returns === 0");
const travel = (page, steps) => leave(page, () => page.run(`history.go(${steps})`), "returns > 0");

// The chant, the fallen letters and the goal, once the count has ended.
async function shown(page) {
  await page.waitUntil(`document.querySelector(".sing").innerText === "Sing it"`);
  return page.run(`[
    [...document.querySelectorAll(".word .text")].map((word) => word.innerText).join(" "),
    document.querySelector(".stage").ariaLabel.match(/Fallen: (.*)\\./)[1],
    document.querySelector(".job[aria-pressed=true] .name")?.innerText ?? "none",
  ]`);
}

async function backShowsTheNewerChant(page) {
  await page.choose(2);
  await page.pick("bee in");
  await shown(page);
  await follow(page);
  await page.choose(2);
  await page.pick("your");
  await shown(page);
  await travel(page, -1);
  assert.deepEqual(await shown(page), ["bee in your", "BAK", "BAKER"]);
  await page.click(".sing");
  await shown(page);
  await reload(page);
  assert.deepEqual(await shown(page), ["bee in your", "BAK", "BAKER"]);
}

// The first page is left in the middle of its count, and the second with a job already won.
async function eachPageShowsWhatTheOtherSaved(page) {
  await page.pick("magpie in your cherry");
  await follow(page);
  await page.choose(3);
  await page.pick("pie");
  await travel(page, -1);
  assert.deepEqual(await shown(page), ["", "none", "PILOT"]);
  assert.equal(await page.run(`document.querySelector(".won").innerText`), "★");
  await page.choose(2);
  await page.pick("bee");
  await travel(page, 1);
  assert.deepEqual(await shown(page), ["bee", "B", "BAKER"]);
}

async function aSentChantStaysUntilItsPutAway(page) {
  await follow(page);
  await travel(page, -1);
  await page.choose(2);
  await page.pick("bee");
  await travel(page, 1);
  assert.deepEqual(await shown(page), [pilot, "none", "none"]);
  await page.click(".envelope button");
  await page.click(".sing");
  await page.click(".fortune button");
  assert.deepEqual(await shown(page), ["bee", "B", "BAKER"]);
}

await withBrowser(async (open) => {
  const home = await open(noticeReturns);
  for (const scene of [backShowsTheNewerChant, eachPageShowsWhatTheOtherSaved, aSentChantStaysUntilItsPutAway]) {
    const page = await open(noticeReturns, `${home.url}?circle=1`);
    await scene(page);
    await page.close();
  }
});
