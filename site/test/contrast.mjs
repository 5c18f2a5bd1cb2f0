#!/usr/bin/env node
// Looks at the built page in both contrast themes. Each test goes on from the one before.
import assert from "node:assert/strict";
import { after, test } from "node:test";
import { openViewer } from "./viewer.mjs";

const { call, picture, words, close } = await openViewer(process.env.SITE);
after(close);

const themes = ["dark", "light"];
const click = (label) => call("step", { click: label });

// Each of `wanted` is the start of some words that have to be there.
async function expectLegible(wanted) {
  const seen = await words();
  assert.deepEqual(wanted.filter((start) => !seen.some(([text]) => text.startsWith(start))), []);
  const named = seen.filter(([text]) => wanted.some((start) => text.startsWith(start)));
  assert.deepEqual(named.filter(([, ratio]) => !(ratio >= 4.5)), []);
}

// Gives each match a letter, from "a" for those with the least ink. Two have the same letter unless
// they plainly differ, and one that can't be seen has "-".
async function looksOf(selector, theme) {
  const inks = await call("readInk", await picture(theme), selector);
  const steps = inks.filter((ink) => ink > 0).sort((a, b) => a - b)
    .filter((ink, at, all) => at === 0 || ink > 1.6 * all[at - 1]);
  return inks.map((ink) => "-abcdefgh"[steps.filter((step) => step <= ink).length]).join("");
}

async function expectLooks(selector, looks) {
  for (const theme of themes) assert.equal(await looksOf(selector, theme), looks, theme);
}

test("in a verse's second line, the lines that are sung, being sung and to come differ", async () => {
  await click("Heather");
  await call("start", "Take your seat", 780);
  await call("keep", { beats: 5 });
  await expectLooks(".lines span", "bcaaaaaa");
});

test("the syllables that are being sung are marked", async () => {
  await expectLooks(".syllables span", "aabbaaa");
});

test("the measuring's titles, captions and key can be read", async () => {
  await call("keep", {});
  await call("measure");
  const key = ["▼ Leans on tight cloth", "● Taps on slack cloth"];
  await expectLegible(["Off the loom", "Waulked", "sections within", "Mòrag's mark", ...key]);
});

test("the chosen tweed, its best and the six names can be read", async () => {
  await click("Try this cloth again");
  const names = ["You", "Peigi", "Effie", "Mòrag", "Seonag", "Kirsty"];
  await expectLegible(["Heather", "Steady", "best ", ...names]);
});

test("the chosen tweed is plainly the chosen one", async () => {
  await expectLooks(".tweed span", "aba");
});
