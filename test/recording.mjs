#!/usr/bin/env node
// Records what the built site sends to the loudspeaker, and finds the rhythm and the tune in the
// wave itself. The browser's clock is simulated, so a slow machine makes the same recording.
import assert from "node:assert/strict";
import { withBrowser } from "./support/browser.mjs";

// This isn't the synthesizer's rate, just as a real device's needn't be.
const samplesPerMs = 44.1;

// For "magpie in your cherry pie", worked out by hand: each beat's time from the first pick, in
// milliseconds, and its note, in semitones above the G at 392 Hz.
const beatTimes = [
  320, 460, 740, 880, 1160, 1300,
  1580, 1720,
  2000, 2140, 2420, 2560,
  2840, 2980, 3260, 3400, 3680, 3820,
  4240, 4520, 4660,
];
const tune = [7, 7, 4, 7, 9, 0, 2, 7, 4, 7, 9, 4, 9, 7, 4, 4, 2, 7, 7, 9, 0];
const fanfareTime = 5070;

// This runs in the page. Web Audio mixes into a tape, and each timer is `lateness()` ms late.
function installRecorder() {
  window.AudioContext = class extends OfflineAudioContext {
    #opened = performance.now();
    constructor() {
      super(1, 8 * 44_100, 44_100);
      window.tape = this;
    }
    get currentTime() { return (performance.now() - this.#opened) / 1000; }
    get state() { return "running"; }
  };

  const onTime = setTimeout;
  window.lateness = () => 0;
  window.setTimeout = (work, delay = 0, ...rest) => onTime(work, delay + lateness(), ...rest);
}

const muteButton = "[aria-label^='Turn the sound']";
const singButton = ".sing";

// Each press is a time in milliseconds, and the button to click then.
async function record(open, { lateness = () => 0, presses = [] } = {}) {
  const page = await open(installRecorder);
  await page.send("Emulation.setVirtualTimePolicy", { policy: "pause" });
  await page.run(`lateness = ${lateness}`);
  await page.pick("magpie in your cherry pie");
  await page.run(`for (const [time, button] of ${JSON.stringify(presses)}) {
    setTimeout(() => document.querySelector(button).click(), time);
  }`);

  // There's no `budget`, since the clock stops when one runs out, and the tape then never renders.
  await page.send("Emulation.setVirtualTimePolicy", { policy: "advance" });
  await page.waitUntil("tape.currentTime > 8.9");
  const wave = await page.run("tape.startRendering().then((sound) => [...sound.getChannelData(0)])");

  // A page that's left open spins its simulated clock, and takes up a core.
  await page.close();
  return wave;
}

const excerpt = (wave, from, to) => wave.slice(from * samplesPerMs, to * samplesPerMs);
const peak = (wave) => wave.reduce((most, sample) => Math.max(most, Math.abs(sample)), 0);

// The milliseconds at which the wave gets loud, having been quiet.
function onsets(wave) {
  const found = [];
  let wasQuiet = true;
  for (let ms = 5; ms < wave.length / samplesPerMs; ms++) {
    const level = peak(excerpt(wave, ms - 5, ms));
    if (wasQuiet && level > 0.07) found.push(ms);
    wasQuiet = level < 0.035 || (wasQuiet && level <= 0.07);
  }
  return found;
}

// The note that's held in the middle of a beat, by the shortest shift at which the wave repeats.
function noteAt(wave, onset) {
  const held = excerpt(wave, onset + 50, onset + 90);
  const dot = (shift) => held.slice(0, 1200).reduce((sum, sample, i) => sum + sample * held[i + shift], 0);
  const likeness = Array.from({ length: 500 }, (_, shift) => dot(shift));
  const best = Math.max(...likeness.slice(20));
  const period = likeness.findIndex((it, shift) => shift >= 20 && it > 0.9 * best && it >= likeness[shift + 1]);
  const hertz = (samplesPerMs * 1000) / period;
  return Math.floor(12 * Math.log2(hertz / 392) + 0.5);
}

// A voice takes up to 10 ms to swell.
function assertHeardAt(heard, due) {
  const lags = due.map((time, i) => heard[i] - time);
  assert.ok(lags.every((lag) => 0 <= lag && lag <= 10), `heard at ${heard}, but due at ${due}`);
}

function assertSungInTime(wave) {
  const heard = onsets(wave);
  assertHeardAt(heard, beatTimes);
  assert.deepEqual(beatTimes.map((time) => noteAt(wave, time)), tune);
  assert.ok(beatTimes.every((time) => peak(excerpt(wave, time, time + 40)) > 0.15), "every beat is loud enough");
  assert.ok(peak(wave) < 1, "sounds that overlap don't clip");
  return heard;
}

// Presses in bursts, some as fast as a key repeats, with pauses for the sound to get going.
function randomPresses(seed) {
  const below = (limit) => (seed = (seed * 48_271) % 2_147_483_647) % limit;
  const presses = [];
  for (let time = 300; time < 7000; time += below(1200)) {
    const button = below(3) === 0 ? muteButton : singButton;
    const gap = 30 + below(200);
    for (let left = 1 + below(12); left > 0; left--) presses.push([(time += gap), button]);
  }
  return presses;
}

// Whatever is pressed, the page is silent while the sound is off, and is never too loud.
function assertObeys(wave, presses) {
  const toggles = presses.filter(([, button]) => button === muteButton).map(([time]) => time);
  for (let i = 0; i < toggles.length; i += 2) {
    const [off, on = 8000] = toggles.slice(i);
    assert.ok(peak(excerpt(wave, off + 80, on)) < 0.001, `it's silent from ${off} to ${on} ms`);
  }
  assert.ok(peak(wave) < 0.85, "it never comes near to clipping");
}

await withBrowser(async (open) => {
  const heard = assertSungInTime(await record(open));
  assertHeardAt(heard.slice(beatTimes.length), [fanfareTime]);

  // Timers that are a little late can't be heard.
  assertSungInTime(await record(open, { lateness: () => ((window.isLate = !window.isLate) ? 35 : 0) }));

  // After a hold-up in the second word, the missed beats come one at a time, and none is lost.
  const holdUp = () => (1.2 < window.tape?.currentTime && tape.currentTime < 1.3 ? 1500 : 0);
  const wave = await record(open, { lateness: holdUp });
  const resumed = onsets(wave).slice(0, beatTimes.length);
  assert.ok(resumed[6] > 3000, "the count was held up");
  assert.deepEqual(resumed.map((time) => noteAt(wave, time)), tune);

  const muted = await record(open, { presses: [[fanfareTime + 100, muteButton]] });
  assert.ok(peak(excerpt(muted, fanfareTime, fanfareTime + 100)) > 0.1, "the fanfare began");
  assert.ok(peak(excerpt(muted, fanfareTime + 200, 8000)) < 0.001, "turning the sound off stops the fanfare");

  // A key that's held down sings and skips over and over, and each skip ends in a fanfare.
  const held = Array.from({ length: 61 }, (_, i) => [500 + 33 * i, singButton]);
  assert.ok(peak(await record(open, { presses: held })) < 0.85, "fanfares don't pile up");

  for (let seed = 1; seed <= 8; seed++) {
    const presses = randomPresses(seed);
    assertObeys(await record(open, { presses }), presses);
  }
});
