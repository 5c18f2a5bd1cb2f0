// Records the built site's sound in Chromium, by way of studio.js.
import { openChromium } from "./chromium.mjs";

const unpacked = (text) => new Float32Array(new Uint8Array(Buffer.from(text, "base64")).buffer);

export async function openRecorder(site) {
  const { openTab, close } = await openChromium(site, ["studio.js"]);

  // Each recording has a fresh tab. studio.js says what `take` holds.
  async function record(take) {
    const tab = await openTab();
    const { sides, ...rest } = await tab.call("record", take).finally(tab.close);
    const [left, right] = sides.map(unpacked);
    return { left, right, ...rest };
  }

  return { record, close };
}

// When each sound in a recording that's louder than `level` begins, in milliseconds. No sound
// may stay that loud for more than `longestMs`.
export function onsets(sound, level, longestMs = 100) {
  const times = [];
  sound.left.forEach((sample, at) => {
    const time = (1000 * at) / sound.rate;
    if (Math.abs(sample) > level && time > (times.at(-1) ?? -Infinity) + longestMs) times.push(time);
  });
  return times;
}
