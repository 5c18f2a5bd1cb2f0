// Plays the page a frame at a time, on the time of clock.js. Times are in milliseconds.
const player = (() => {
  const steps = [];
  let hasFrames = true;
  let ringRadius = Infinity;

  // The pace that `start` was given, and when the latest beat landed by it.
  let pace = null;
  let landedAt = 0;

  // When the ring has closed, when `keepTime` has pressed, and what the pad said at each `read` and
  // when it was last on show.
  const notes = { ringClosings: [], presses: [], readings: [], pad: undefined };

  const readPad = () => document.querySelector(".pad strong")?.textContent;

  // A key with a `madeAt` was pressed or let go then, and has only now reached the page.
  function takeStep({ click, down, up, madeAt, tell, suspend, frames, latencyMs, read }) {
    if (frames !== undefined) {
      hasFrames = frames;
    } else if (latencyMs !== undefined) {
      device.setLatency(latencyMs);
    } else if (read) {
      notes.readings.push(readPad());
    } else if (suspend) {
      device.suspend();
    } else if (tell) {
      window.dispatchEvent(new Event(tell));
    } else if (click) {
      const buttons = [...document.querySelectorAll("button, label")];
      buttons.find((button) => button.textContent.trim().startsWith(click)).click();
    } else {
      const event = new KeyboardEvent(down ? "keydown" : "keyup", { key: down ?? up, bubbles: true });
      if (madeAt) Object.defineProperty(event, "timeStamp", { value: clock.stampOf(madeAt) });
      document.querySelector("main").dispatchEvent(event);
    }
  }

  // The ring shrinks until it closes, and is then wide again.
  function watchRing() {
    const ring = document.querySelector(".scene circle[opacity]:not(.splash)");
    const radius = Number(ring?.getAttribute("r"));
    if (ringRadius < 22 && radius > 70) notes.ringClosings.push(clock.now());
    ringRadius = radius;
  }

  async function playFrame(wantedMs) {
    await clock.tick(wantedMs);
    while (steps[0]?.at <= clock.now()) {
      takeStep(steps.shift());
      await clock.settle();
    }

    if (hasFrames) await clock.drawFrame();
    watchRing();
    notes.pad = readPad() ?? notes.pad;
  }

  // The time may pass in one frame, so a song can't be left for more than a beat.
  async function playUntil(ms) {
    do await playFrame(Math.min(ms, steps[0]?.at ?? ms));
    while (clock.now() < ms);
  }

  const wait = (ms) => playUntil(clock.now() + ms);

  // No time passes while the page loads.
  async function waitForPage() {
    while (!document.querySelector("button")) await clock.drawFrame();
  }

  // The steps are taken in order, each on the first frame from its time, `at`.
  function plan(...more) {
    steps.push(...more);
  }

  async function take(step) {
    plan({ ...step, at: clock.now() });
    await wait(0);
  }

  const verse = () => document.querySelector("h2").textContent.match(/Verse (\d+)/)?.[1];

  // Waits for the next beat to land. Each verse is quicker, as long as there's room for a lean.
  async function waitForBeat() {
    landedAt += Math.max(pace.landingMs + 420, pace.firstBeatMs - 20 * (verse() - 1));
    await playUntil(landedAt);
  }

  async function waitForCount() {
    while (readPad().startsWith("Ready")) await waitForBeat();
  }

  // Presses a button that starts a song of this pace, and waits for the first sung beat to land.
  async function start(click, firstBeatMs, landingMs = 220) {
    await take({ click });
    pace = { firstBeatMs, landingMs };
    landedAt = clock.now() + landingMs;
    await playUntil(landedAt);
    await waitForCount();
  }

  function isSlackInHand() {
    const section = document.querySelector(".gauge .in-hand").textContent - 1;
    return document.querySelectorAll(".mark")[section].matches(".slack");
  }

  // Keeps this many beats, or all that are left, and waits for the next to land. It holds Space for
  // each of `holds` in turn, but if it's to follow the chalk, it leans on whatever is slack.
  async function keepTime({ beats = Infinity, holds = [0], followsChalk = false } = {}) {
    for (let kept = 0; kept < beats && verse(); kept++) {
      const held = followsChalk && isSlackInHand() ? 300 : holds[kept % holds.length];
      notes.presses.push(landedAt);
      plan({ at: landedAt, down: " " }, { at: landedAt + held, up: " " });
      await waitForBeat();
      await waitForCount();
    }
  }

  // Waits for the measuring, and gives its spread in millimeters.
  async function measure() {
    while (!document.querySelector(".spread")) await wait(500);
    return parseInt(document.querySelector(".spread strong").textContent);
  }

  return { notes, waitForPage, plan, playUntil, take, wait, start, keepTime, measure };
})();
