// Has player.js take these steps, on frames that keep step with the audio's clock, and gives what
// the page sent to the device, with the player's notes. Times are in milliseconds.
//
// With no `latencyMs`, no delay is reported. With a `song`, the player goes on to take a seat and
// keep time to its end. A long take can save time by leaving out the samples.
async function record({ steps, ms, latencyMs, song, hasSamples = true }) {
  // Rendering can stop only every 128 samples, and this is five of those. It isn't a whole number of
  // milliseconds, so a clock that drops the fractions will drift.
  const frameMs = 40 / 3;
  let frames = 0;
  clock.follow(async () => {
    const time = frameMs * frames++;

    // A time is rounded up to the next place where it can stop, so this aims a little short.
    await device.renderTo(Math.max(0, time - 1));
    return time;
  });

  device.open(ms);
  if (latencyMs !== undefined) device.setLatency(latencyMs);
  await player.waitForPage();
  player.plan(...steps);
  if (song) {
    await player.start("Take your seat", song.firstBeatMs, song.landingMs);
    await player.keepTime({ holds: song.holds });
  }

  await player.playUntil(frameMs * (Math.floor(ms / frameMs) - 1));
  const sound = await device.finish();

  // A whole song has too many samples to send as numbers.
  const packed = (side) => new Uint8Array(sound.getChannelData(side).buffer).toBase64();
  const sides = hasSamples ? [0, 1].map(packed) : [];
  return { rate: sound.sampleRate, sides, isSuspended: device.isSuspended(), ...player.notes };
}
