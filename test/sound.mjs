#!/usr/bin/env node
// Plays a chant on the built site, in Chromium and in real time, and listens to what reaches Web
// Audio. The page tests stop short of that, at the Speaker port.
import assert from "node:assert/strict";
import { spawn } from "node:child_process";
import { once } from "node:events";
import { existsSync, mkdtempSync, readFileSync, rmSync } from "node:fs";
import { createServer } from "node:http";
import { tmpdir } from "node:os";
import { extname, join } from "node:path";
import { setTimeout as sleep } from "node:timers/promises";

const words = ["magpie", "in", "your", "cherry", "pie"];

// The site is served from a folder, since it's meant to work in one.
async function serveSite() {
  const types = { ".html": "text/html", ".js": "text/javascript", ".png": "image/png" };
  const server = createServer((request, response) => {
    const path = new URL(request.url, "http://localhost").pathname;
    const file = join(process.env.SITE, path.slice("/game/".length) || "index.html");
    if (!path.startsWith("/game/") || !existsSync(file)) return response.writeHead(404).end();
    response.writeHead(200, { "content-type": types[extname(file)] ?? "text/plain" });
    response.end(readFileSync(file));
  });
  await once(server.listen(0, "127.0.0.1").unref(), "listening");
  return `http://127.0.0.1:${server.address().port}/game/`;
}

// Returns a function that sends a DevTools command, and waits for its result.
function connect(browser) {
  const waiting = [];
  let unread = "";
  browser.stdio[4].on("data", (data) => {
    const messages = (unread + data).split("\0");
    unread = messages.pop();
    for (const message of messages.map((text) => JSON.parse(text))) waiting[message.id]?.(message.result);
  });
  return (method, params, sessionId) => new Promise((resolve) => {
    const id = waiting.push(resolve) - 1;
    browser.stdio[3].write(JSON.stringify({ id, method, params, sessionId }) + "\0");
  });
}

// This runs in the page.
function eavesdrop() {
  window.heard = [];
  const source = AudioBufferSourceNode.prototype;
  const { connect, start } = source;
  source.connect = function (node) {
    this.isWired = node === this.context.destination;
    return connect.call(this, node);
  };
  source.start = function (when) {
    const isLoud = this.buffer.getChannelData(0).some((sample) => Math.abs(sample) > 0.1);
    heard.push({ when, isAudible: this.isWired && isLoud });
    window.audio = this.context;
    start.call(this, when);
  };
}

async function listen(send, url) {
  const { targetId } = await send("Target.createTarget", { url });
  const { sessionId } = await send("Target.attachToTarget", { targetId, flatten: true });
  const run = async (expression) =>
    (await send("Runtime.evaluate", { expression, userGesture: true, returnByValue: true }, sessionId))?.result.value;
  const waitFor = async (selector) => {
    while (!(await run(`!!document.querySelector("${selector}")`))) await sleep(200);
  };

  await waitFor(".tile");
  await run(`(${eavesdrop})()`);
  for (const word of words) await run(`document.querySelector("[aria-label^='${word},']").click()`);
  await waitFor(".won");
  assert.equal(await run("audio.state"), "running");
  await run(`document.querySelector("[role=tab]:nth-child(2)").click()`);
  assert.equal(await run("location.href"), `${url}?circle=2`);
  return run("heard");
}

const profile = mkdtempSync(join(tmpdir(), "chant-"));
const browser = spawn(
  process.env.CHROME_PATH ?? "chromium",
  ["--headless", "--no-sandbox", "--mute-audio", "--remote-debugging-pipe", `--user-data-dir=${profile}`],
  { stdio: ["ignore", "ignore", "ignore", "pipe", "pipe"], timeout: 120_000 },
);
const send = connect(browser);
try {
  const heard = await listen(send, await serveSite());
  const gaps = heard.slice(1).map((sound, i) => Math.round((sound.when - heard[i].when) * 1000));
  console.log(`Milliseconds between sounds: ${gaps.join(" ")}`);
  assert.equal(heard.length, words.join("").length + 1, "a beat for each letter, and the fanfare");
  assert.ok(heard.every((sound) => sound.isAudible));
} finally {
  send("Browser.close");
  await once(browser, "exit");
  rmSync(profile, { recursive: true, force: true, maxRetries: 10 });
}
