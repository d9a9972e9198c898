// Opens the built site in Chromium, for the scripts in test/.
import { spawn } from "node:child_process";
import { once } from "node:events";
import { existsSync, mkdtempSync, readFileSync, rmSync } from "node:fs";
import { createServer } from "node:http";
import { tmpdir } from "node:os";
import { extname, join } from "node:path";
import { setTimeout as sleep } from "node:timers/promises";

// The site is served from a folder, since it's meant to work in one.
async function serveSite() {
  const types = { ".html": "text/html", ".js": "text/javascript", ".png": "image/png" };
  const server = createServer((request, response) => {
    const path = new URL(request.url, "http://localhost").pathname;
    const file = join(process.env.SITE, path.slice("/game/".length) || "index.html");
    if (!path.startsWith("/game/") || !existsSync(file)) return response.writeHead(404).end();
    response.writeHead(200, { "content-type": types[extname(file)] ?? "text/plain" });
    response.end(readFileSync(file));
  });
  await once(server.listen(0, "127.0.0.1").unref(), "listening");
  return `http://127.0.0.1:${server.address().port}/game/`;
}

// Returns a function that sends a DevTools command, and waits for its result. If the browser exits
// first, as it does when its time is up, the error names the command.
function connect(browser, exited) {
  const waiting = [];
  let unread = "";
  browser.stdio[4].on("data", (data) => {
    const messages = (unread + data).split("\0");
    unread = messages.pop();
    for (const message of messages.map((text) => JSON.parse(text))) waiting[message.id]?.(message.result);
  });
  return (method, params, sessionId) => new Promise((resolve, reject) => {
    const id = waiting.push(resolve) - 1;
    exited.then(() => reject(new Error(`The browser exited without answering ${method} ${JSON.stringify(params)}`)));
    browser.stdio[3].write(JSON.stringify({ id, method, params, sessionId }) + "\0");
  });
}

// Each page has storage of its own. `prepare` runs in it before any of the site's code does.
async function openPage(sendToBrowser, url, prepare) {
  const { browserContextId } = await sendToBrowser("Target.createBrowserContext");
  const { targetId } = await sendToBrowser("Target.createTarget", { url: "about:blank", browserContextId });
  const { sessionId } = await sendToBrowser("Target.attachToTarget", { targetId, flatten: true });
  const send = (method, params) => sendToBrowser(method, params, sessionId);

  async function run(expression, userGesture = false) {
    const reply = await send("Runtime.evaluate", { expression, userGesture, awaitPromise: true, returnByValue: true });
    if (reply?.exceptionDetails) throw new Error(`${expression}: ${reply.result.description}`);
    return reply?.result.value;
  }

  async function waitUntil(condition) {
    const deadline = Date.now() + 60_000;
    while (!(await run(`Boolean(${condition})`))) {
      if (Date.now() > deadline) throw new Error(`This never came true: ${condition}`);
      await sleep(50);
    }
  }

  const click = (selector) => run(`document.querySelector("${selector}").click()`, true);

  async function pick(words) {
    for (const word of words.split(" ")) await click(`[aria-label^='${word},']`);
  }

  async function type(text) {
    await run(`document.querySelector("#pencil").focus()`);
    await send("Input.insertText", { text });
  }

  async function write(words) {
    for (const word of words.split(" ")) {
      await type(word);
      await click(".submit");
    }
  }

  // Presses one of the buttons under the chant, such as "Rub out".
  const press = (label) =>
    run(`[...document.querySelectorAll(".controls button")].find((it) => it.innerText === "${label}").click()`, true);

  // The hopscotch's squares and the jobs' cards are both counted from 1.
  const hop = (square) => click(`[role=tab]:nth-child(${square})`);
  const choose = (card) => click(`.job:nth-child(${card})`);

  // On a slow machine the count may have ended, and then the same button would start it again.
  const skip = () => run(`[...document.querySelectorAll(".sing")].find((it) => it.innerText === "Skip")?.click()`, true);

  await send("Page.enable");
  await send("Page.addScriptToEvaluateOnNewDocument", { source: `(${prepare})()` });
  await send("Page.navigate", { url });
  await waitUntil(`document.querySelector(".tile")`);
  const close = () => sendToBrowser("Target.disposeBrowserContext", { browserContextId });
  return { url, send, run, waitUntil, click, pick, type, write, press, hop, choose, skip, close };
}

// The link that sends these words, given the link to their circle.
export const chantLink = (circleLink, words) =>
  `${circleLink}&chant=${Buffer.from(JSON.stringify(words.split(" "))).toString("base64url")}`;

// This runs in the page, and makes its clipboard refuse to be written.
export function refuseToCopy() {
  navigator.clipboard.writeText = () => Promise.reject(new DOMException("No", "NotAllowedError"));
}

// Calls `check` with a function that opens the site, or a link to it, and closes the browser
// afterward.
export async function withBrowser(check) {
  const url = await serveSite();
  const profile = mkdtempSync(join(tmpdir(), "chant-"));
  const browser = spawn(
    process.env.CHROME_PATH ?? "chromium",
    ["--headless", "--no-sandbox", "--mute-audio", "--remote-debugging-pipe", `--user-data-dir=${profile}`],
    { stdio: ["ignore", "ignore", "ignore", "pipe", "pipe"], timeout: 300_000 },
  );
  const exited = once(browser, "exit");
  const send = connect(browser, exited);
  try {
    await check((prepare, link = url) => openPage(send, link, prepare));
  } finally {
    send("Browser.close").catch(() => {});
    await exited;
    rmSync(profile, { recursive: true, force: true, maxRetries: 10 });
  }
}
