// Measures a recording from recorder.mjs. Times are in milliseconds.
export const sides = ["left", "right"];

// The samples on one side, between two times.
export const part = (sound, side, from, to) =>
  sound[side].subarray((from * sound.rate) / 1000, (to * sound.rate) / 1000);

export const peak = (samples) =>
  samples.reduce((most, sample) => Math.max(most, Math.abs(sample)), 0);

export const peakOfBothSides = (sound, from, to) =>
  Math.max(...sides.map((side) => peak(part(sound, side, from, to))));

export const energy = (samples) => samples.reduce((sum, sample) => sum + sample * sample, 0);

// What one recording has that another hasn't.
export function difference(sound, other) {
  const [left, right] = sides.map((side) => sound[side].map((it, at) => it - other[side][at]));
  return { rate: sound.rate, left, right };
}

// When each sound in a recording that's louder than `level` begins, in milliseconds. No sound
// may stay that loud for more than `longestMs`.
export function onsets(sound, level, longestMs = 100) {
  const times = [];
  sound.left.forEach((sample, at) => {
    const time = (1000 * at) / sound.rate;
    if (Math.abs(sample) > level && time > (times.at(-1) ?? -Infinity) + longestMs) times.push(time);
  });
  return times;
}
