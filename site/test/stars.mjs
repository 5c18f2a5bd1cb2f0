#!/usr/bin/env node
// Finishes songs on the built page, and counts the stars in pictures that have no color.
import assert from "node:assert/strict";
import { after, test } from "node:test";
import { openViewer } from "./helpers/viewer.mjs";

const { call, picture, close } = await openViewer(process.env.SITE);
after(close);

async function starsInEachTheme() {
  const seen = {};
  for (const theme of ["dark", "light", "neither"]) {
    seen[theme] = (await call("readStars", await picture(theme))).join(" ");
  }

  return seen;
}

const inEachTheme = (stars) => ({ dark: stars, light: stars, neither: stars });

test("tapping every beat on Crotal shows one star as earned, and four as not", async () => {
  await call("player.start", "Take your seat", 880);
  await call("player.keepTime");
  assert((await call("player.measure")) > 50);
  assert.deepEqual(await starsInEachTheme(), inEachTheme("solid hollow hollow hollow hollow"));
});

test("following the chalk on the next cloth shows all five as earned", async () => {
  await call("player.take", { click: "Waulk another" });
  await call("player.start", "Take your seat", 880);
  await call("player.keepTime", { followsChalk: true });
  assert((await call("player.measure")) <= 14);
  assert.deepEqual(await starsInEachTheme(), inEachTheme("solid solid solid solid solid"));
});
