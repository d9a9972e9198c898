#!/usr/bin/env node
// Plays a chant on the built site, in Chromium and in real time, and listens to what reaches Web
// Audio. The page tests stop short of that, at the Speaker port.
import assert from "node:assert/strict";
import { withBrowser } from "./support/browser.mjs";

// This runs in the page.
function eavesdrop() {
  window.heard = [];
  const { connect, start } = AudioBufferSourceNode.prototype;
  AudioNode.prototype.connect = function (node) {
    this.isWired = node === this.context.destination || node.isWired === true;
    return connect.call(this, node);
  };
  AudioBufferSourceNode.prototype.start = function (when) {
    const isLoud = this.buffer.getChannelData(0).some((sample) => Math.abs(sample) > 0.1);
    heard.push({ when, isAudible: this.isWired && isLoud && this.context.state === "running" });
    window.audio = this.context;
    start.call(this, when);
  };
}

async function everyLetterIsHeard(page) {
  await page.pick("magpie in your cherry pie");
  await page.waitUntil(`document.querySelector(".won")`);
  assert.equal(await page.run("audio.state"), "running");
  await page.hop(2);
  assert.equal(await page.run("location.href"), `${page.url}?circle=2`);
  assert.equal(await page.run("heard.length"), 21 + 1, "a beat for each letter, and the fanfare");
}

// A phone suspends a page's sound during a call, and leaves it to the page to resume.
async function aKeyEndsASuspension(page) {
  await page.pick("bee");
  await page.waitUntil("heard.length === 3");
  await page.run("audio.suspend()");
  await page.send("Input.dispatchKeyEvent", { type: "keyDown", key: "h", code: "KeyH", text: "h" });
  await page.waitUntil(`audio.state === "running"`);
}

// The audio clock stands still meanwhile, so anything sent would sound all at once afterward.
async function noBeatsPileUpInASuspension(page) {
  await page.pick("magpie in your cherry pie");
  await page.waitUntil("heard.length > 0");
  const earlier = await page.run("audio.suspend().then(() => heard.length)");
  await page.waitUntil(`document.querySelector(".won")`);
  assert.equal(await page.run("heard.length"), earlier);
  await page.click(".sing");
  await page.waitUntil(`heard.length === ${earlier} + 21 + 1`);
}

// Wireless headphones can take longer to start than the first beat does.
async function noBeatIsLostToASlowStart(page) {
  await page.pick("bee");
  await page.waitUntil("heard.length === 3");
  await page.run("audio.suspend()");
  await page.run(`audio.resume = () =>
    new Promise((go) => setTimeout(go, 1500)).then(() => AudioContext.prototype.resume.call(audio))`);
  await page.click(".sing");
  await page.waitUntil("heard.length === 3 + 3");
  const times = await page.run("heard.slice(3).map((sound) => sound.when)");
  assert.ok(times[0] < times[1] && times[1] < times[2], `the beats come one at a time, not at ${times}`);
}

async function theCountGoesOnIfTheSoundNeverStarts(page) {
  await page.pick("bee");
  await page.waitUntil("heard.length === 3");
  await page.run("audio.suspend()");
  await page.run("audio.resume = () => new Promise(() => {})");
  await page.pick("in");
  await page.waitUntil(`document.querySelector(".stage").ariaLabel.endsWith("Fallen: BA.")`);
}

// A friend's browser has had no press yet, so it would withhold the first beats.
async function aSentChantIsHeardWhole(page, open) {
  await page.run("navigator.clipboard.writeText = async (text) => { window.copied = text }");
  await page.pick("magpie in your cherry pie");
  await page.click(".sing");
  await page.click(".send");
  const link = await page.run("copied");
  assert.ok(link.startsWith(`${page.url}?circle=1&chant=`), link);

  const friend = await open(eavesdrop, link);
  await friend.click(".envelope button");
  await friend.waitUntil(`document.querySelector(".fortune")`);
  assert.deepEqual(await friend.run("heard.map((sound) => sound.isAudible)"), Array(21 + 1).fill(true));
  await friend.click(".fortune button");
  assert.equal(await friend.run("location.href"), `${page.url}?circle=1`);
  await friend.close();
}

const scenes = [
  everyLetterIsHeard,
  aKeyEndsASuspension,
  noBeatsPileUpInASuspension,
  noBeatIsLostToASlowStart,
  theCountGoesOnIfTheSoundNeverStarts,
  aSentChantIsHeardWhole,
];

// Whatever happens, every sound that's sent is one that can be heard when it's due.
await withBrowser(async (open) => {
  for (const scene of scenes) {
    const page = await open(eavesdrop);
    await scene(page, open);
    assert.deepEqual(await page.run("heard.filter((sound) => !sound.isAudible)"), [], scene.name);
    await page.close();
  }
});
