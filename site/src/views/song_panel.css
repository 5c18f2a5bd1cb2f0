.progress { display: grid; align-content: start; gap: 0.5rem; min-height: 5rem; }
.needed, small { color: var(--faded); font-variant-numeric: tabular-nums; }
.lines { display: grid; grid-template-columns: repeat(8, 1fr); gap: 0.3rem; }
.lines span { height: 0.4rem; border-radius: 1rem; background: var(--line); }
.lines .sung { background: var(--faded); }
.lines .current { background: var(--gorse); }

.pad {
  display: flex;
  flex-direction: column;
  align-items: center;
  justify-content: center;
  gap: 0.5rem;
  width: 100%;
  height: clamp(6rem, 14dvh, 8rem);
  border: 2px dashed var(--line);
  border-radius: 1rem;
  background: rgb(0 0 0 / 0.2);
  transition: background 80ms;
}

.pad strong { font: 500 1.6rem var(--font-heading); }
.pad.tapped { background: rgb(242 230 207 / 0.1); }
.pad.leaned { background: rgb(240 189 85 / 0.25); border-color: var(--gorse); }

/* A warning spreads this into the gaps above and below it, so that the pad stays where it is. */
.above-pad { display: flex; flex-direction: column; justify-content: center; height: 2rem; }
.above-pad > * { flex: none; }
.late-sound { color: var(--gorse); font-size: 0.78rem; line-height: 1.15; }
.late-sound:not(:empty) { margin-bottom: 0.5rem; }

.syllables { display: flex; align-items: baseline; gap: 0.45rem; height: 2rem; }
.syllables small { margin-inline-end: auto; }
.syllables span { color: var(--faded); font: italic 1.45rem var(--font-heading); transition: color 80ms; }
.syllables .current { color: var(--gorse); }

.habits { display: grid; gap: 0.5rem; margin: 0.75rem 0; padding: 0; list-style: none; color: var(--faded); }
.habits em { color: var(--wool); font: italic 1.15rem var(--font-heading); }

/* A contrast theme has too few colors to tell these apart, so they differ in shape. */
@media (forced-colors: active) {
  .lines span { border: 1px solid CanvasText; }
  .lines :is(.sung, .current) { background: CanvasText; }
  .lines .current { height: 0.9rem; margin-block: -0.25rem; }

  /* The mark waits for the beat, but doesn't fade in, since the word would vanish halfway. */
  .syllables span {
    forced-color-adjust: none;
    margin-inline: -0.2rem;
    padding-inline: 0.2rem;
    border-radius: 0.25rem;
    color: CanvasText;
    transition: color 0s, background-color 0s;
  }

  .syllables .current { background: CanvasText; color: Canvas; }
}
