#!/usr/bin/env node
// Looks at the built page in both contrast themes. Each test goes on from the one before.
import assert from "node:assert/strict";
import { after, test } from "node:test";
import { openViewer } from "./helpers/viewer.mjs";

const { call, picture, words, close } = await openViewer(process.env.SITE);
after(close);

const themes = ["dark", "light"];
const click = (label) => call("player.take", { click: label });

// Checks every word that isn't covered. Each of `wanted` is the start of some that have to show.
async function expectLegible(wanted) {
  const seen = (await words()).filter(([, ratio]) => ratio !== null);
  assert.deepEqual(wanted.filter((start) => !seen.some(([text]) => text.startsWith(start))), []);
  assert.deepEqual(seen.filter(([, ratio]) => ratio < 4.5), []);
}

// Gives each match a letter, from "a" for those with the least ink. Two have the same letter unless
// they plainly differ, and one that can't be seen has "-".
async function looksOf(selector, theme) {
  const inks = await call("readInk", await picture(theme), selector);
  const steps = inks.filter((ink) => ink > 0).sort((a, b) => a - b)
    .filter((ink, at, all) => at === 0 || ink > 1.6 * all[at - 1]);
  return inks.map((ink) => "-abcdefgh"[steps.filter((step) => step <= ink).length]).join("");
}

async function expectLooks(selector, looks) {
  for (const theme of themes) assert.equal(await looksOf(selector, theme), looks, theme);
}

test("every word of a count can be read", async () => {
  await click("Heather");
  await click("Take your seat");
  await expectLegible(["Ready…", "slack: lean on it", "Verse 1"]);
});

test("every word of a pause can be read, with the sentence about late sound", async () => {
  await click("Pause");
  await call("player.take", { latencyMs: 500 });
  await call("player.wait", 250);
  await expectLegible(["The circle waits for you", "Carry on", "Your sound is arriving late"]);
});

test("in a verse's second line, the lines that are sung, being sung and to come differ", async () => {
  await call("player.take", { latencyMs: 0 });
  await call("player.start", "Carry on", 780);
  await call("player.keepTime", { beats: 5 });
  await expectLooks(".lines span", "bcaaaaaa");
});

test("the syllables that are being sung are marked", async () => {
  await expectLooks(".syllables span", "aabbaaa");
});

test("every word of the singing can be read", async () => {
  await expectLegible(["Tapped", "Everyone", "bhó", "tight: just tap"]);
});

test("every word of the song's end can be read", async () => {
  await call("player.keepTime", { followsChalk: true, beats: 20 });
  await call("player.keepTime");
  await expectLegible(["That'll do.", "Hands off"]);
});

test("every word of the measuring can be read, while a bolt is sounding", async () => {
  await call("player.measure");
  await click("Hear it now");
  const key = ["▼ Leans on tight cloth", "● Taps on slack cloth"];
  await expectLegible(["Off the loom", "Waulked", "sections within", "Mòrag's mark", ...key]);
});

test("every word of the first screen can be read, with a best and the same cloth again", async () => {
  await click("Try this cloth again");
  const names = ["You", "Peigi", "Effie", "Mòrag", "Seonag", "Kirsty"];
  await expectLegible(["Heather", "Steady", "best ", "The same cloth again", ...names]);
});

test("the first screen shows how long a tap and a hold are", async () => {
  await expectLooks(".press", "aa");
});

test("whichever tweed is chosen is plainly the chosen one", async () => {
  for (const [tweed, looks] of [["Heather", "aba"], ["Minch", "aab"], ["Crotal", "baa"]]) {
    await click(tweed);
    await expectLooks(".tweed span", looks);
  }
});

test("every word can be read by ear", async () => {
  await click("By ear alone");
  await expectLegible(["lean when the pats rise"]);
});

test("every word of a lesson can be read, with either kind of remark", async () => {
  await call("player.start", "Take a lesson", 880);
  await call("player.keepTime", { followsChalk: true, beats: 1 });
  await expectLegible(["Yes, "]);
  await call("player.keepTime", { beats: 3 });
  await expectLegible(["No, "]);
});
