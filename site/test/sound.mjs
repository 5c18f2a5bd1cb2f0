#!/usr/bin/env node
// Listens to what the built page sends to the device. The page tests hear only the cues, so this is
// what checks speaker.stet's use of Web Audio. Times are in milliseconds.
import assert from "node:assert/strict";
import { after, test } from "node:test";
import { difference, onsets, part, peak, peakOfBothSides, sides } from "./helpers/listening.mjs";
import { openRecorder } from "./helpers/recorder.mjs";
import { landing, press, takeSeat, verdicts } from "./helpers/steps.mjs";

const { record, close } = await openRecorder(process.env.SITE);
after(close);

// The game's clock starts on the frame after a click, and the limiter delays a sound by 6 ms.
function assertHeardAt(heard, times) {
  const isNear = (time, at) => time <= heard[at] && heard[at] <= time + 25;
  assert(heard.length === times.length && times.every(isNear), `heard at ${heard}, not ${times}`);
}

// How much of one frequency there is in some samples.
function strength(samples, rate, hertz) {
  const wave = (shape) =>
    samples.reduce((sum, sample, at) => sum + sample * shape((2 * Math.PI * hertz * at) / rate), 0);
  return Math.hypot(wave(Math.sin), wave(Math.cos));
}

for (const latencyMs of [undefined, 0, 100]) {
  test(`the count is knocked on the beat, with a device's delay of ${latencyMs}`, async () => {
    const sound = await record({ steps: [takeSeat], ms: 3500, latencyMs });
    assertHeardAt(onsets(sound, 0.1), [0, 1, 2, 3].map((beat) => landing(beat) - (latencyMs ?? 0)));
  });
}

for (const [offset, verdict] of verdicts) {
  test(`a press ${offset} ms from the beat that's heard is "${verdict}"`, async () => {
    const count = onsets(await record({ steps: [takeSeat], ms: 3500 }), 0.1);
    const at = count[3] + (count[3] - count[2]) + offset;
    const sound = await record({ steps: [takeSeat, ...press(at)], ms: 4200 });
    assert.equal(sound.pad, verdict);
  });
}

test("a press is timed by when it's made and let go, even while no frames come", async () => {
  const steps = [
    takeSeat,
    { at: landing(4) - 200, frames: false },
    ...press(landing(4), 320),
    { at: landing(4) + 400, frames: true },
  ];
  assert.equal((await record({ steps, ms: 4200 })).pad, "Leaned");
});

// Chromium hands over a touch a frame or two after it's made, and later still on a busy page.
const delayed = (key, madeAt, lag) => ({ ...key, madeAt, at: madeAt + lag });

test("a press that's in time isn't made late by reaching the page after a frame", async () => {
  const steps = [takeSeat, delayed({ down: " " }, landing(4) + 135, 40)];
  assert.equal((await record({ steps, ms: 4000 })).pad, "Tapped");
});

test("a lean isn't cut to a tap by a press that was slow to reach the page", async () => {
  const at = landing(4);
  const steps = [takeSeat, delayed({ down: " " }, at, 100), { at: at + 320, up: " " }];
  assert.equal((await record({ steps, ms: 4200 })).pad, "Leaned");
});

test("a lean that isn't known until it's let go squeezes out water then", async () => {
  const at = landing(4);
  const holdFor = (held) => {
    const keys = [delayed({ down: " " }, at, 100), delayed({ up: " " }, at + held, 320 - held)];
    return record({ steps: [takeSeat, ...keys], ms: 4300 });
  };
  const [tap, lean] = [await holdFor(200), await holdFor(320)];
  const squeeze = difference(lean, tap);
  assert(peak(part(squeeze, "left", 0, at + 320)) < 0.001);
  assert(peak(part(squeeze, "left", at + 320, at + 420)) > 0.1);
});

// Each beat of the first verse has another mix of a press's time, its length and the two delays.
test("a press is judged by when it was made, however long it takes to reach the page", async () => {
  const lags = [[30, 30], [100, 0], [0, 30], [120, 120]];
  const presses = [-170, -130, 130, 170].flatMap((offset) =>
    [200, 290].flatMap((held) => lags.map((lag) => ({ offset, held, lag }))));
  const steps = presses.flatMap(({ offset, held, lag }, beat) => {
    const at = landing(4 + beat) + offset;
    const keys = [delayed({ down: " " }, at, lag[0]), delayed({ up: " " }, at + held, lag[1])];
    return [...keys, { at: landing(4 + beat) + 620, read: true }];
  });

  const take = { steps: [takeSeat, ...steps], ms: landing(36), hasSamples: false };
  const { readings } = await record(take);
  const verdictOf = ({ offset, held }) => {
    if (Math.abs(offset) > 150) return offset < 0 ? "Too early" : "Too late";
    return held >= 270 ? "Leaned" : "Tapped";
  };
  assert.deepEqual(presses.filter((press, beat) => readings[beat] !== verdictOf(press)), []);
});

test("a thump is heard as soon as it's given, over the leader's humming", async () => {
  const sound = await record({ steps: [takeSeat, { at: 640, down: " " }], ms: 1000 });
  assertHeardAt(onsets(sound, 0.1), [landing(0), 640]);
  const [humming, thump] = [peakOfBothSides(sound, 400, 640), peakOfBothSides(sound, 640, 700)];
  assert(humming > 0.01 && thump > 10 * humming);
});

test("a finished section sounds the D below middle C", async () => {
  const sound = await record({ steps: [{ at: 0, click: "Tight thuds" }], ms: 500 });
  const pitches = Array.from({ length: 200 }, (_, step) => 50 + 3 * step);
  const strengths = pitches.map((hertz) => strength(sound.left, sound.rate, hertz));
  const hertz = pitches[strengths.indexOf(Math.max(...strengths))];
  assert(Math.abs(hertz - 147) <= 3, `it's at ${hertz} Hz`);
});

test("the page's first sound is about as loud as any later one", async () => {
  const steps = [0, 1200].map((at) => ({ at, click: "Slack rings" }));
  const sound = await record({ steps, ms: 2000 });
  const [first, second] = [peakOfBothSides(sound, 0, 1200), peakOfBothSides(sound, 1200, 2000)];
  assert(first > 0.7 * second, `they peak at ${first} and ${second}`);
});

for (const [cause, step] of [["Escape", { down: "Escape" }], ["leaving", { tell: "blur" }]]) {
  test(`${cause} silences what's being sung, and what's waiting to be`, async () => {
    const at = landing(1) - 150;
    const sound = await record({ steps: [takeSeat, { at, ...step }], ms: 3000 });
    assert(peakOfBothSides(sound, at - 100, at) > 0.01, "the leader was humming");
    assert(peakOfBothSides(sound, at + 150, 3000) < 0.002, "only the room's echo is left");
    assert(peakOfBothSides(sound, at + 1000, 3000) < 1e-6, "the echo has died away");
  });
}

test("sound that the browser has suspended is asked for again on the next beat", async () => {
  const steps = [takeSeat, { at: 400, suspend: true }];
  assert.equal((await record({ steps, ms: 800 })).isSuspended, true);
  assert.equal((await record({ steps, ms: 1000 })).isSuspended, false);
});

test("carrying on brings a fresh count, and nothing from before the pause", async () => {
  const steps = [takeSeat, { at: 912, down: "Escape" }, { at: 1008, click: "Carry on" }];
  const sound = await record({ steps, ms: 2500 });
  assertHeardAt(onsets(sound, 0.1), [landing(0), 1008 + landing(0), 1008 + landing(1)]);
});

test("Peigi hums on the left, and Kirsty on the right", async () => {
  const sound = await record({ steps: [takeSeat], ms: 6000 });
  const [peigi, kirsty] = [220, 147].map((note) => {
    const near = [-3, -2, -1, 0, 1, 2, 3].map((off) => note + off);
    const [left, right] = sides.map((side) => {
      const samples = part(sound, side, 4000, 6000);
      return Math.hypot(...near.map((hertz) => strength(samples, sound.rate, hertz)));
    });
    return left / right;
  });
  assert(peigi > 2 && kirsty < 0.5, `left over right is ${peigi} and ${kirsty}`);
});

test("leaning through a line and its refrain never clips", async () => {
  const steps = [takeSeat];
  for (let beat = 4; beat < 12; beat++) steps.push(...press(landing(beat), 400));

  const sound = await record({ steps, ms: 10_500 });
  assert.equal(sound.pad, "Leaned");
  const loudest = peakOfBothSides(sound, 0, 10_500);
  assert(0.5 < loudest && loudest < 1);
});
