#!/usr/bin/env node
// Plays the built page by ear, on devices that are slow to play what they're sent. A sound is heard
// when it's sent, plus the device's delay. Times are in milliseconds.
import assert from "node:assert/strict";
import { after, test } from "node:test";
import { onsets } from "./helpers/listening.mjs";
import { openRecorder } from "./helpers/recorder.mjs";
import { press, takeSeat, verdicts } from "./helpers/steps.mjs";

const { record, close } = await openRecorder(process.env.SITE);
after(close);

// Listens to a count that starts at `from`, on a device whose delay has settled at `delay`. It gives
// the last three knocks as they're heard, and when they lead the ear to expect each sung beat.
async function hearCount(take, delay, from = 0) {
  const sent = onsets(await record({ ...take, ms: from + 3000 }), 0.1);
  const knocks = sent.filter((time) => time >= from).slice(1, 4).map((time) => time + delay);
  const beatMs = (knocks[2] - knocks[0]) / 2;
  return { knocks, beatMs, sungBeat: (beat) => knocks[2] + (beat + 1) * beatMs };
}

async function verdictOfTap(take, at) {
  const steps = [...take.steps, ...press(at)];
  return (await record({ ...take, steps, ms: at + 50, hasSamples: false })).pad;
}

for (const latencyMs of [400, 300]) {
  test(`with a delay of ${latencyMs}, a tap is judged by the beat that's heard`, async () => {
    const take = { steps: [takeSeat], latencyMs };
    const { beatMs, sungBeat } = await hearCount(take, latencyMs);
    assert.equal(Math.round(beatMs), 880);
    const said = [];
    for (const [offset] of verdicts) {
      said.push([offset, await verdictOfTap(take, sungBeat(0) + offset)]);
    }

    assert.deepEqual(said, verdicts);
  });
}

// Each of these gives the steps that bring a device to a delay, and when the count then starts.
const ways = {
  "from the start": (latencyMs) => [[{ at: 0, latencyMs }, takeSeat], 0],
  "once sound has begun": (latencyMs) => [[takeSeat, { at: 200, latencyMs }], 0],
  "late in the count's first beat": (latencyMs) =>
    [[{ at: 0, latencyMs: 400 - latencyMs }, takeSeat, { at: 680, latencyMs }], 0],
  "after a pause": (latencyMs) => {
    const before = [{ at: 0, latencyMs: 400 - latencyMs }, takeSeat, { at: 1000, down: "Escape" }];
    return [[...before, { at: 1100, latencyMs }, { at: 1200, click: "Carry on" }], 1200];
  },
};

const tweeds = [["Minch", 700], ["Crotal", 880], ["Heather", 780]];

// Each delay gets another pairing of a tweed and a way, so that all twelve are tried.
const delays = [400, 0, 201, 400, 150, 380, 330, 200, 360, 235, 290, 0];
for (const [row, delay] of delays.entries()) {
  const [tweed, usualBeatMs] = tweeds[row % 3];
  const [way, stepsFor] = Object.entries(ways)[row % 4];
  test(`${tweed} keeps time by ear, with a delay of ${delay} that's reported ${way}`, async () => {
    const [start, from] = stepsFor(delay);
    const steps = [{ at: 0, click: tweed }, ...start];
    const slowest = delay <= 200 ? usualBeatMs : Math.max(usualBeatMs, delay + 450);
    const { knocks, beatMs, sungBeat } = await hearCount({ steps }, delay, from);
    assert(usualBeatMs - 1 <= beatMs && beatMs <= slowest + 1, `a beat lasts ${beatMs}`);

    // These are as near the ends of the 150 ms as the 25 ms allow. A key waits for a frame, too.
    steps.push(...press(sungBeat(0) - 125, 200), { at: sungBeat(0) + 300, read: true });
    steps.push(...press(sungBeat(1) + 110, 290), { at: sungBeat(1) + 420, read: true });
    const take = { steps, ms: sungBeat(1) + 460, hasSamples: false };
    const { readings, ringClosings } = await record(take);
    assert.deepEqual(readings, ["Tapped", "Leaned"]);

    const heard = [...knocks, sungBeat(0), sungBeat(1)];
    const gaps = ringClosings.slice(-5).map((time, beat) => time - heard[beat]);
    assert(gaps.length === 5 && gaps.every((gap) => Math.abs(gap) <= 25), `the ring is off: ${gaps}`);
  });
}

test("with a delay of 500, the song is sent as it is for 400, and the ring is the beat", async () => {
  const play = (latencyMs) => record({ steps: [takeSeat], ms: 4500, latencyMs });
  const [slow, slower] = [await play(400), await play(500)];
  assert(slower.left.every((sample, at) => Math.abs(sample - slow.left[at]) < 1e-4));
  assert.deepEqual(slower.ringClosings, slow.ringClosings);
  const take = { steps: [takeSeat], latencyMs: 500 };
  assert.equal(await verdictOfTap(take, slower.ringClosings[4]), "Tapped");
});
