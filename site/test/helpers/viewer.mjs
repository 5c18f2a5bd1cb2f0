// Plays the built site in Chromium, and takes pictures of it. Stet's own page tests can't turn on a
// contrast theme.
import { openChromium } from "./chromium.mjs";

const media = {
  dark: { "forced-colors": "active", "prefers-color-scheme": "dark" },
  light: { "forced-colors": "active", "prefers-color-scheme": "light" },
  neither: { "forced-colors": "none" },
};

// `call` calls a function of in_page/player.js or eyes.js. The screen stands still between calls.
export async function openViewer(site) {
  const { openTab, close } = await openChromium(site, "eyes.js");
  const { send, call } = await openTab();
  const screen = { width: 1280, height: 800, deviceScaleFactor: 2, mobile: false };
  await send("Emulation.setDeviceMetricsOverride", screen);
  await call("device.open", 1);
  await call("player.waitForPage");

  async function picture(theme) {
    const features = Object.entries(media[theme]).map(([name, value]) => ({ name, value }));
    await send("Emulation.setEmulatedMedia", { features });
    await call("finishAnimations");
    return (await send("Page.captureScreenshot", { optimizeForSpeed: true })).data;
  }

  // The words on the screen, each with its contrast in the worse of the two contrast themes.
  async function words() {
    await call("setStencil", true);
    const stencil = await picture("dark");
    await call("setStencil", false);
    const dark = await call("readWords", await picture("dark"), stencil);
    const light = await call("readWords", await picture("light"), stencil);
    return dark.map(([text, ratio], at) => [text, ratio && Math.min(ratio, light[at][1])]);
  }

  return { call, picture, words, close };
}
