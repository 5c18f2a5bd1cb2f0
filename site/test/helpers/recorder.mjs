// Records the built site's sound in Chromium, by way of in_page/record.js.
import { openChromium } from "./chromium.mjs";

const unpacked = (text) => new Float32Array(new Uint8Array(Buffer.from(text, "base64")).buffer);

export async function openRecorder(site) {
  const { openTab, close } = await openChromium(site, "record.js");

  // Each recording has a fresh tab. record.js says what `take` holds.
  async function record(take) {
    const tab = await openTab();
    const { sides, ...rest } = await tab.call("record", take).finally(tab.close);
    const [left, right] = sides.map(unpacked);
    return { left, right, ...rest };
  }

  return { record, close };
}
