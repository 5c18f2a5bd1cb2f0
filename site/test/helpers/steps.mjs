// Steps for in_page/player.js to take, which the recordings share. Times are in milliseconds.
export const takeSeat = { at: 0, click: "Take your seat" };
export const press = (at, held = 0) => [{ at, down: " " }, { at: at + held, up: " " }];

// Crotal's first beats last 880 ms and land after 220. The first four are the count.
export const landing = (beat) => 220 + 880 * beat;

// What the pad says of a tap that's this long after the beat that's heard.
export const verdicts = [
  [-200, "Too early"], [-110, "Tapped"], [0, "Tapped"], [110, "Tapped"], [180, "Too late"],
];
