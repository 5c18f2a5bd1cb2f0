// Takes over the page's time, frames and timers. They stand still until `tick` is called, so nothing
// depends on how fast the machine is. Times are in milliseconds.
const clock = (() => {
  let nowMs = 0;
  let nextFrameMs = null;

  // The page's clock and the audio's have different origins, as they do in real life.
  const stampOf = (ms) => 50_000 + ms;
  performance.now = () => stampOf(nowMs);
  Object.defineProperty(Event.prototype, "timeStamp", { get: () => performance.now() });

  const frames = new Map();
  let frameId = 0;
  window.requestAnimationFrame = (callback) => (frames.set(++frameId, callback), frameId);
  window.cancelAnimationFrame = (id) => frames.delete(id);

  // These ids are negative, to tell them from those of real timers.
  const timers = new Map();
  let timerId = 0;
  const [setRealTimeout, clearRealTimeout] = [setTimeout, clearTimeout];
  window.setTimeout = (callback, ms) =>
    ms > 0 ? (timers.set(--timerId, [nowMs + ms, callback]), timerId) : setRealTimeout(callback);
  window.clearTimeout = (id) => timers.delete(id) || clearRealTimeout(id);

  // Lets the page finish whatever it has been set off on.
  const settle = () => new Promise((resolve) => setRealTimeout(resolve));

  // From now on, `source` waits for each frame and gives its time.
  function follow(source) {
    nextFrameMs = source;
  }

  // Moves on to the time of the next frame, without drawing it. Unless the clock is following a
  // source of frames, that's the time that's wanted.
  async function tick(wantedMs) {
    nowMs = nextFrameMs ? await nextFrameMs() : wantedMs;
    for (const [id, [due, callback]] of [...timers]) {
      if (due <= nowMs && timers.delete(id)) callback();
    }
  }

  async function drawFrame() {
    const callbacks = [...frames.values()];
    frames.clear();
    for (const callback of callbacks) callback(performance.now());
    await settle();
  }

  return { now: () => nowMs, stampOf, settle, follow, tick, drawFrame };
})();
