// Runs in the page, ahead of its own script. It gives the page an audio context that renders to a
// buffer, and takes over the frames and key presses so that they keep step with the audio's clock.
// So a recording doesn't depend on how fast the machine is.
const rate = 48000;

// Rendering can stop only every 128 samples, and this is five of those. It isn't a whole number of
// milliseconds, so a clock that drops the fractions will drift.
const frameMs = 40 / 3;

let context = null;
let isSuspended = false; // This only notes whether the page has asked for its sound back.
let hasFrames = true;
let nowMs = 0;
const waiting = new Map();
let frameCount = 0;
const readings = [];
const ringClosings = [];
const presses = [];
let ringRadius = Infinity;

// The page's clock and the audio's have different origins, as they do in real life.
const originMs = 50_000;
performance.now = () => originMs + nowMs;
Object.defineProperty(Event.prototype, "timeStamp", { get: () => performance.now() });
window.requestAnimationFrame = (callback) => (waiting.set(++frameCount, callback), frameCount);
window.cancelAnimationFrame = (id) => waiting.delete(id);
window.AudioContext = function () { return context; };

// Every recording gets the same cloth.
let dice = 1;
const roll = () => (dice = (dice * 48271) % 0x7fffffff);
Math.random = () => roll() / 0x7fffffff;
crypto.getRandomValues = (numbers) => (numbers.forEach((_, at) => (numbers[at] = roll())), numbers);

const settle = () => new Promise((resolve) => setTimeout(resolve));

async function drawFrame() {
  const callbacks = [...waiting.values()];
  waiting.clear();
  for (const callback of callbacks) callback(performance.now());
  await settle();
}

const readPad = () => document.querySelector(".pad strong")?.textContent;

// The ring shrinks until it closes, and is then wide again.
function watchRing() {
  const ring = document.querySelector(".scene circle[opacity]:not(.splash)");
  const radius = Number(ring?.getAttribute("r"));
  if (ringRadius < 22 && radius > 70) ringClosings.push(nowMs);
  ringRadius = radius;
}

// A key with a `madeAt` was pressed or let go then, and has only now reached the page.
function takeStep({ click, down, up, madeAt, tell, suspend, frames, latencyMs, read }) {
  if (frames !== undefined) {
    hasFrames = frames;
  } else if (latencyMs !== undefined) {
    context.outputLatency = latencyMs / 1000;
  } else if (read) {
    readings.push(readPad());
  } else if (suspend) {
    isSuspended = true;
  } else if (tell) {
    window.dispatchEvent(new Event(tell));
  } else if (click) {
    const buttons = [...document.querySelectorAll("button, label")];
    buttons.find((button) => button.textContent.trim().startsWith(click)).click();
  } else {
    const event = new KeyboardEvent(down ? "keydown" : "keyup", { key: down ?? up, bubbles: true });
    if (madeAt) Object.defineProperty(event, "timeStamp", { value: originMs + madeAt });
    document.querySelector("main").dispatchEvent(event);
  }
}

// Presses as the ring closes on each sung beat, for each of these times in turn.
function keepTime(holds, steps) {
  if (ringClosings.at(-1) !== nowMs || readPad().startsWith("Ready")) return;
  const held = holds[presses.length % holds.length];
  presses.push(nowMs);
  steps.push({ at: nowMs, down: " " }, { at: nowMs + held, up: " " });
}

// A whole song has too many samples to send as numbers.
const packed = (samples) => new Uint8Array(samples.buffer).toBase64();

// Takes the steps in order, each on the first frame from its time. It returns what the page sent to
// the device, when the ring closed, and what the pad said at each `read` and at the end. With no
// `latencyMs`, no delay is reported. A long take can save time by leaving out the samples.
// With `holds`, it also keeps time by itself, and returns when it pressed.
window.record = async ({ steps, ms, latencyMs, holds, hasSamples = true }) => {
  context = new OfflineAudioContext(2, (ms * rate) / 1000, rate);
  if (latencyMs !== undefined) context.outputLatency = latencyMs / 1000;
  const carryOn = context.resume.bind(context);
  context.resume = async () => void (isSuspended = false);
  while (!document.querySelector("button")) await drawFrame();

  let stopped = context.suspend(0);
  const rendered = context.startRendering();
  const frames = Math.floor(ms / frameMs);
  for (let frame = 0; frame < frames; frame++) {
    await stopped;
    nowMs = frame * frameMs;
    while (steps[0]?.at <= nowMs) {
      takeStep(steps.shift());
      await settle();
    }

    if (hasFrames) await drawFrame();
    watchRing();
    if (holds) keepTime(holds, steps);

    // A time is rounded up to the next place where it can stop, so this aims a little short.
    if (frame + 1 < frames) stopped = context.suspend((nowMs + frameMs - 1) / 1000);
    await carryOn();
  }

  const sound = await rendered;
  const sides = hasSamples ? [0, 1].map((side) => packed(sound.getChannelData(side))) : [];
  return { rate, sides, ringClosings, presses, readings, pad: readPad(), isSuspended };
};
