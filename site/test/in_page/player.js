// Runs in the page, after studio.js, and plays on its clock without recording. The page's timers go
// by that clock too, so every screen stands still for as long as it's looked at.
const timers = new Map();
const [setRealTimeout, clearRealTimeout] = [setTimeout, clearTimeout];
let timerId = 0;
window.setTimeout = (callback, ms) =>
  ms > 0 ? (timers.set(--timerId, [nowMs + ms, callback]), timerId) : setRealTimeout(callback);
window.clearTimeout = (id) => timers.delete(id) || clearRealTimeout(id);

context = new OfflineAudioContext(2, 1, rate);

// The time passes in one frame, so it mustn't be more than a beat.
async function pass(ms) {
  nowMs += ms;
  for (const [id, [due, callback]] of [...timers]) {
    if (due <= nowMs && timers.delete(id)) callback();
  }

  await drawFrame();
}

// Takes one of studio.js's steps.
async function step(what) {
  while (!document.querySelector("button")) await drawFrame();
  takeStep(what);
  await settle();
  await drawFrame();
}

let firstBeatMs = 0;
const verse = () => document.querySelector("h2").textContent.match(/Verse (\d+)/)?.[1];
const beatMs = () => Math.max(640, firstBeatMs - 20 * (verse() - 1));

async function waitForCount() {
  while (readPad().startsWith("Ready")) await pass(beatMs());
}

// Presses a button that starts a song of this pace, and waits for the first sung beat to land.
async function start(click, ms) {
  firstBeatMs = ms;
  await step({ click });
  await pass(220);
  await waitForCount();
}

function isSlackInHand() {
  const section = document.querySelector(".gauge .in-hand").textContent - 1;
  return document.querySelectorAll(".mark")[section].matches(".slack");
}

// Keeps this many beats, or all that are left, and waits for the next to land. It taps them all,
// unless it's to follow the chalk.
async function keep({ beats = Infinity, followsChalk = false }) {
  for (let kept = 0; kept < beats && verse(); kept++) {
    const [ms, held] = [beatMs(), followsChalk && isSlackInHand() ? 300 : 0];
    takeStep({ down: " " });
    nowMs += held;
    takeStep({ up: " " });
    await pass(ms - held);
    await waitForCount();
  }
}

// Waits for the measuring, and gives its spread in millimeters.
async function measure() {
  while (!document.querySelector(".spread")) await pass(500);
  return parseInt(document.querySelector(".spread strong").textContent);
}
