#!/usr/bin/env node
// Sends the longest chant there can be, and copies a circle's link, with a clipboard that can't be
// written. The page tests have no way to refuse that.
import assert from "node:assert/strict";
import { refuseToCopy, withBrowser } from "./support/browser.mjs";

// These run in the page. A site that's served over plain HTTP has no clipboard at all, and then
// Stet tries the older command.
const refusals = [
  refuseToCopy,
  () => { delete Navigator.prototype.clipboard; document.execCommand = () => false; },
];

// A job has at most ten letters, and in this circle nearly any word knocks out an A.
const circle = "aaaaaaaaaa-aab-3";
const words = [..."ABCDEFGHIJ"].map((initial) => `${initial}wwwwwwww’WWWWWWWWW`).join(" ");

// The link has the focus, is selected, and is all on the screen.
async function shownLink(page) {
  await page.waitUntil(`document.activeElement.matches(".uncopied textarea")`);
  const { link, selected, isInSight } = await page.run(`(() => {
    const field = document.activeElement, box = field.getBoundingClientRect();
    return {
      link: field.value,
      selected: field.value.slice(field.selectionStart, field.selectionEnd),
      isInSight: box.left >= 0 && box.right <= 390 && box.top >= 0 && box.bottom <= 800,
    };
  })()`);
  assert.ok(isInSight);
  assert.equal(selected, link);
  assert.equal(await page.run(`document.querySelector(".toast")`), null);
  await page.click(".uncopied button");
  await page.waitUntil(`!document.querySelector(".uncopied")`);
  return link;
}

async function aCirclesLinkIsLeftInTheAddressBar(page) {
  await page.click(".share");
  await page.waitUntil(`document.querySelector(".toast")`);
  assert.match(await page.run(`document.querySelector(".toast").innerText`), /^The link couldn't be copied, but it's in the address bar\.$/m);
  assert.equal(await page.run(`document.querySelector("dialog[open]")`), null);
  assert.equal(await page.run("location.href"), page.url);
}

await withBrowser(async (open) => {
  for (const refuse of refusals) {
    const home = await open(refuse);
    const page = await open(refuse, `${home.url}?circle=${circle}`);
    await page.send("Emulation.setDeviceMetricsOverride", { width: 390, height: 800, deviceScaleFactor: 1, mobile: true });
    await page.write(words);
    await page.click(".sing");
    await page.click(".fortune .send");
    const link = await shownLink(page);
    await page.click("[aria-label='My chant book']");
    await page.click(".album .send");
    assert.equal(await shownLink(page), link);
    assert.ok(await page.run(`document.querySelector(".album").open`));

    const friend = await open(refuse, link);
    await friend.click(".envelope button");
    await friend.click(".sing");
    assert.equal(await friend.run(`document.querySelector("blockquote").innerText`), `${words}!`);

    const maker = await open(refuse, `${home.url}?circle=dragon-wizard-42`);
    await aCirclesLinkIsLeftInTheAddressBar(maker);
    for (const tab of [home, page, friend, maker]) await tab.close();
  }
});
