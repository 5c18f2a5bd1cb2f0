#!/usr/bin/env node
// Records whole songs from the built page, and listens for the pats. The same presses are played on
// the same cloth by ear and with chalk, so the pats are all that the two recordings differ by.
// Times are in milliseconds.
import assert from "node:assert/strict";
import { after, test } from "node:test";
import { difference, energy, onsets, part, peak } from "./helpers/listening.mjs";
import { openRecorder } from "./helpers/recorder.mjs";
import { landing, takeSeat } from "./helpers/steps.mjs";

const { record, close } = await openRecorder(process.env.SITE);
after(close);

// Turning this on brings a new cloth, and turning it off keeps that one.
const toggle = { at: 0, click: "By ear alone" };

// The samples of the pat at this time, on the left.
const patAt = (sound, time) => part(sound, "left", time, time + 120);

// The length of cloth whose note and first two overtones are strongest in the pat at this time.
function heardLength(sound, time) {
  const samples = patAt(sound, time)
    .map((sample, at, all) => sample * Math.sin((Math.PI * at) / all.length))
    .filter((_, at) => at % 8 === 0);

  // This is Goertzel's filter, which is quick enough for a whole song.
  const strength = (hertz) => {
    const pull = 2 * Math.cos((2 * Math.PI * hertz * 8) / sound.rate);
    let last = 0;
    let beforeLast = 0;
    for (const sample of samples) {
      const next = sample + pull * last - beforeLast;
      beforeLast = last;
      last = next;
    }

    return Math.sqrt(last * last + beforeLast * beforeLast - pull * last * beforeLast);
  };

  // A section of 600 mm sounds 147 Hz, and each 75 mm is an octave.
  const strengths = Array.from({ length: 221 }, (_, slack) => {
    const hertz = 147 * 2 ** ((slack - 60) / 75);
    return strength(hertz) + 0.5 * strength(2 * hertz) + 0.3 * strength(3 * hertz);
  });
  return 540 + strengths.indexOf(Math.max(...strengths));
}

// `pace` is how long the first beat lasts, and when it lands. With a delay of 400, the player's own
// thump lags on to the first pat, and blurs its pitch.
const songs = [
  { tweed: "Crotal", latencyMs: 0, pace: [880, 220], offsets: [440, 660], blurMm: 1 },
  { tweed: "Minch", latencyMs: 400, pace: [700, 430], offsets: [425, 638], blurMm: 3 },
];

for (const { tweed, latencyMs, pace: [firstBeatMs, landingMs], offsets, blurMm } of songs) {
  const play = (switches) => {
    const steps = [{ at: 0, click: tweed }, ...switches];
    const song = { firstBeatMs, landingMs, holds: [400, 400, 80] };
    return record({ steps, ms: 92_000, latencyMs, song });
  };

  test(`the pats of a whole song on ${tweed}, with a delay of ${latencyMs}`, async (song) => {
    const byEar = await play([toggle]);
    const withChalk = await play([toggle, toggle]);
    const pats = difference(byEar, withChalk);
    const times = onsets(pats, 0.08, 150);

    await song.test("leave the song as it was, with one pair for each sung beat", () => {
      assert.equal(byEar.pad, "Hands off");
      assert.deepEqual(byEar.presses, withChalk.presses);
      assert.equal(times.length, 2 * byEar.presses.length);
    });

    await song.test("are of a song whose ring closes on every beat that's kept", () => {
      const isOnRing = (time) => byEar.ringClosings.some((it) => Math.abs(it - time) <= 25);
      assert.deepEqual(byEar.presses.filter((time) => !isOnRing(time)), []);
    });

    // The knocks and the pats are both sent early by the delay, so it drops out.
    await song.test("follow the count's last beat, and each of the verse's but its last", () => {
      const knocks = onsets(withChalk, 0.1).slice(1, 4);
      const beatMs = (knocks[2] - knocks[0]) / 2;
      const beats = Array.from({ length: 32 }, (_, beat) => knocks[2] + beat * beatMs);
      const due = beats.flatMap((beat) => offsets.map((offset) => beat + offset));
      const heard = times.filter((time) => time < knocks[2] + 36 * beatMs);
      assert.equal(heard.length, due.length);
      assert.deepEqual(heard.filter((time, at) => Math.abs(time - due[at]) > 25), []);
    });

    await song.test("each have a pitch that can be measured over everything else", () => {
      const errors = times.map((time) => heardLength(byEar, time) - heardLength(pats, time));
      assert.deepEqual(errors.filter((error) => Math.abs(error) > blurMm), []);
    });

    await song.test("come from the center, and don't clip", () => {
      const balances = times.map((time) =>
        energy(part(pats, "left", time, time + 20)) / energy(part(pats, "right", time, time + 20)));
      assert.deepEqual(balances.filter((balance) => balance < 0.7 || balance > 1.4), []);
      assert(peak(byEar.left) < 1 && peak(byEar.right) < 1);
    });

    if (latencyMs > 0) return;
    await song.test("are softer than the player's thump, and louder than the singing", () => {
      const loudestPat = Math.max(...times.map((time) => peak(patAt(pats, time))));
      const thumps = byEar.presses.map((time) => peak(part(byEar, "left", time, time + 50)));
      assert(thumps.every((thump) => thump > loudestPat));
      const isMasked = (time) => energy(patAt(pats, time)) <= energy(patAt(withChalk, time));
      assert.deepEqual(times.filter(isMasked), []);
    });
  });
}

test("a pause between a beat and its pats silences them", async () => {
  const beat = landing(3);
  async function peakOfPats(steps) {
    const sound = await record({ steps: [toggle, takeSeat, ...steps], ms: beat + 900 });
    return peak(part(sound, "left", beat + 440, beat + 840));
  }

  assert((await peakOfPats([])) > 0.15);
  assert((await peakOfPats([{ at: beat + 250, down: "Escape" }])) < 0.002);
});
