@import "stet/look";

@palette { color: #e9b44c; gray: warm }

:root {
  --font-size: 0.95rem;
  --font-heading: "Iowan Old Style", "Palatino Linotype", Palatino, Georgia, "Liberation Serif", serif;
  --peat: #17110d;
  --wool: #f2e6cf;
  --faded: #bfae95;
  --gorse: #f0bd55;
  --sea: #a9ccd4;
  --line: rgb(242 230 207 / 0.18);
}

body { background: var(--peat); color: var(--wool); }

/* On a phone the stage comes between the title and the panel. */
main {
  display: grid;
  grid-template: "title" auto "stage" auto "panel" 1fr / minmax(0, 34rem);
  justify-content: center;
  gap: 0.5rem 3rem;
  min-height: 100dvh;
  padding: 0.75rem 1rem;
  background: radial-gradient(circle at 62% 45%, #3a2817, var(--peat) 70%);
  color: var(--wool);
}

main > header { grid-area: title; }
h1 { margin: 0; font: italic 500 1.75rem/1.05 var(--font-heading); }
h2 { margin: 0; font: 500 1.6rem/1.15 var(--font-heading); }
.panel { grid-area: panel; display: flex; flex-direction: column; gap: 1rem; }
.panel button.primary { min-height: 2.75rem; font-size: 1rem; }
.panel p { margin: 0; }
.starts { display: grid; grid-template-columns: 1fr 1fr; gap: 0.6rem; }
.starts button { min-height: 2.75rem; font-size: 1rem; white-space: normal; }
.stage { grid-area: stage; margin-inline: -0.75rem; user-select: none; -webkit-user-select: none; }
.stage svg { display: block; width: 100%; max-height: 56dvh; }

@media (min-width: 40rem) and (orientation: landscape) {
  main { grid-template: "title stage" auto "panel stage" 1fr / minmax(17rem, 25rem) minmax(45%, 94dvh); }
  main > header { padding-block: max(0rem, 50dvh - 18.5rem) 0.5rem; }
  /* The measuring is the tallest panel, and needs the room above the title. */
  main.measured > header { padding-top: max(0rem, 50dvh - 24rem); }
  h1 { font-size: clamp(1.5rem, 5.6dvh, 2.8rem); }
  .stage { position: sticky; top: 0.75rem; align-self: start; margin: 0; }
  .stage svg { height: calc(100dvh - 1.5rem); max-height: none; }
}
