// Stands in for the device that plays the page's sound, with an audio context that renders to a
// buffer. Times are in milliseconds.
const device = (() => {
  const rate = 48000;
  let context = null;
  let rendered = null;
  let isSuspended = false; // This only notes whether the page has asked for its sound back.
  window.AudioContext = function () { return context; };

  // This has to come before the page's first sound. `ms` is how much can be rendered.
  function open(ms) {
    context = new OfflineAudioContext(2, (ms * rate) / 1000, rate);
    context.resume = async () => void (isSuspended = false);
  }

  const carryOn = () => OfflineAudioContext.prototype.resume.call(context);

  // Renders as far as the first multiple of 128 samples from this time, and stops there.
  async function renderTo(ms) {
    const stopped = context.suspend(ms / 1000);
    if (rendered) await carryOn();
    else rendered = context.startRendering();
    await stopped;
  }

  // Renders the rest, and gives the whole buffer.
  async function finish() {
    await carryOn();
    return rendered;
  }

  return {
    open,
    renderTo,
    finish,
    setLatency: (ms) => void (context.outputLatency = ms / 1000),
    suspend: () => void (isSuspended = true),
    isSuspended: () => isSuspended,
  };
})();
