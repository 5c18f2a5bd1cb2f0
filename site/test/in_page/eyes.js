// Reads pictures of the page. They're read by brightness alone, with no color.
const linear = Array.from({ length: 256 }, (_, level) =>
  level <= 10 ? level / 255 / 12.92 : ((level / 255 + 0.055) / 1.055) ** 2.4);

// These two are as WCAG defines them.
const brightness = ([red, green, blue]) =>
  0.2126 * linear[red] + 0.7152 * linear[green] + 0.0722 * linear[blue];
const contrast = (a, b) => (Math.max(a, b) + 0.05) / (Math.min(a, b) + 0.05);

// Gives a function that finds the color of a pixel.
async function decode(png) {
  const image = await createImageBitmap(new Blob([Uint8Array.fromBase64(png)]));
  const canvas = new OffscreenCanvas(image.width, image.height).getContext("2d");
  canvas.drawImage(image, 0, 0);
  const { data, width } = canvas.getImageData(0, 0, image.width, image.height);
  return ([x, y]) => data.subarray(4 * (y * width + x), 4 * (y * width + x) + 3);
}

function pixelsIn({ left, top, right, bottom }) {
  const [x0, y0, x1, y1] = [left, top, right, bottom].map((at) => Math.round(at * devicePixelRatio));
  const pixels = [];
  for (let y = y0; y < y1; y++) for (let x = x0; x < x1; x++) pixels.push([x, y]);
  return pixels;
}

function textsIn(element) {
  const walker = document.createTreeWalker(element, NodeFilter.SHOW_TEXT);
  const texts = [];
  while (walker.nextNode()) texts.push(walker.currentNode);
  return texts.filter((text) => text.data.trim());
}

function rangeOf(text, from = 0, to = text.length) {
  const range = new Range();
  range.setStart(text, from);
  range.setEnd(text, to);
  return range;
}

function finishAnimations() {
  for (const animation of document.getAnimations()) animation.finish();
}

// The shape of each star of the grade, where ink is whatever stands out from its box's corner.
async function readStars(png) {
  const colorAt = await decode(png);
  const boxes = textsIn(document.querySelector(".stars")).flatMap((text) =>
    [...text.data].map((_, at) => rangeOf(text, at, at + 1).getBoundingClientRect()));

  return boxes.map((box) => {
    const pixels = pixelsIn(box);
    const paper = brightness(colorAt(pixels[0]));
    const isInk = (pixel) => contrast(brightness(colorAt(pixel)), paper) >= 3;
    const ink = pixels.filter(isInk);
    if (ink.length === 0) return "faint";
    const mean = (axis) => Math.round(ink.reduce((sum, pixel) => sum + pixel[axis], 0) / ink.length);
    return isInk([mean(0), mean(1)]) ? "solid" : "hollow";
  });
}

// While this is on, the words are white and all else is black, which shows where the letters are.
function setStencil(isOn) {
  const stencil = new CSSStyleSheet();
  stencil.replaceSync(`
    * { forced-color-adjust: none !important; color: white !important; background: none !important }
    * { border-color: black !important; outline: none !important; box-shadow: none !important }
    :root { background: black !important }
    text { fill: white !important }
    svg :not(g, text) { filter: brightness(0) }
  `);
  document.adoptedStyleSheets = isOn ? [stencil] : [];
}

// The contrast of each piece of text with what's next to its letters, or null if it's covered.
// That's its contrast with all but the worst twentieth, so a line of the wood's grain doesn't count.
async function readWords(png, stencilPng) {
  const [colorAt, stencilAt] = await Promise.all([png, stencilPng].map(decode));
  const isInk = (pixel) => stencilAt(pixel)[0] >= 250;
  const isPaper = ([x, y]) =>
    stencilAt([x, y])[0] === 0 && [[x - 2, y], [x + 2, y], [x, y - 2], [x, y + 2]].some(isInk);
  const ascending = (numbers) => numbers.sort((a, b) => a - b);

  const texts = textsIn(document.querySelector("main"));
  return texts.filter((text) => !text.parentElement.closest(":disabled")).map((text) => {
    const pixels = [...rangeOf(text).getClientRects()].flatMap(pixelsIn);
    const [ink, paper] = [isInk, isPaper].map((is) => pixels.filter(is).map(colorAt).map(brightness));
    const usualInk = ascending(ink)[ink.length >> 1];
    const contrasts = ascending(paper.map((it) => contrast(it, usualInk)));
    return [text.data.trim(), contrasts[Math.floor(contrasts.length / 20)] ?? null];
  });
}

// How much of each match stands out from the page, as the height of a bar with that much ink.
async function readInk(png, selector) {
  const colorAt = await decode(png);
  const page = brightness(colorAt([0, 0]));
  const isInk = (pixel) => contrast(brightness(colorAt(pixel)), page) >= 3;
  const boxes = [...document.querySelectorAll(selector)].map((it) => it.getBoundingClientRect());
  return boxes.map((box) => pixelsIn(box).filter(isInk).length / box.width);
}
