#!/usr/bin/env node
// Plays the built page by ear, on devices that are slow to play what they're sent. A sound is heard
// when it's sent, plus the device's delay. Times are in milliseconds.
import assert from "node:assert/strict";
import { after, test } from "node:test";
import { onsets, openRecorder } from "./recorder.mjs";

const { record, close } = await openRecorder(process.env.SITE);
after(close);

const takeSeat = { at: 0, click: "Take your seat" };
const press = (at, held = 0) => [{ at, down: " " }, { at: at + held, up: " " }];

// Listens to a count that starts at `from`, on a device whose delay has settled at `delay`. It gives
// the last three knocks as they're heard, and when they lead the ear to expect each sung beat.
async function hearCount(take, delay, from = 0) {
  const sound = await record({ ...take, ms: from + 3300 });
  const knocks = onsets(sound, 0.1).slice(-3).map((sent) => sent + delay);
  const beatMs = (knocks[2] - knocks[0]) / 2;
  return { knocks, beatMs, sungBeat: (beat) => knocks[2] + (beat + 1) * beatMs };
}

async function verdictOfTap(take, at) {
  const steps = [...take.steps, ...press(at)];
  return (await record({ ...take, steps, ms: at + 50, hasSamples: false })).pad;
}

const verdicts = [
  [-200, "Too early"], [-110, "Tapped"], [0, "Tapped"], [110, "Tapped"], [180, "Too late"],
];
for (const latencyMs of [400, 300]) {
  test(`with a delay of ${latencyMs}, a tap is judged by the beat that's heard`, async () => {
    const take = { steps: [takeSeat], latencyMs };
    const { beatMs, sungBeat } = await hearCount(take, latencyMs);
    assert.equal(Math.round(beatMs), 880);
    const said = [];
    for (const [offset] of verdicts) {
      said.push([offset, await verdictOfTap(take, sungBeat(0) + offset)]);
    }

    assert.deepEqual(said, verdicts);
  });
}
