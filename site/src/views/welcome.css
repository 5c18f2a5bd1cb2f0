.lede { font: 1.1rem/1.45 var(--font-heading); }
dl { display: grid; align-items: baseline; grid-template-columns: auto 1fr; gap: 0.5rem 0.75rem; margin: 0; }
dt { display: flex; justify-content: end; align-items: baseline; gap: 0.5rem; color: var(--wool); font-size: inherit; font-weight: 700; }
dd { margin: 0; color: var(--faded); }
.press { width: 0.65rem; height: 0.65rem; border-radius: 1rem; background: var(--wool); }
.press.long { width: 1.8rem; background: var(--gorse); }

.again { display: grid; }
.again strong { color: var(--gorse); font: italic 1.15rem var(--font-heading); }
.again small { color: var(--faded); }

.tweeds { display: grid; grid-template-columns: repeat(3, 1fr); gap: 0.6rem; }

.tweed {
  display: grid;
  gap: 0;
  justify-items: center;
  align-content: start;
  overflow: hidden;
  padding: 0 0 0.4rem;
  border: 2px solid var(--line);
  border-radius: 0.6rem;
}

.tweed[aria-pressed="true"] { border-color: var(--gorse); background: rgb(240 189 85 / 0.1); }
.tweed svg { width: 100%; height: 36px; margin-bottom: 0.3rem; }
.tweed span { font: 1.15rem var(--font-heading); }
.tweed small { color: var(--faded); font-size: 0.75rem; }
.tweed .best { color: var(--gorse); }
dt:last-of-type, dd:last-of-type { align-self: center; }

/* In a contrast theme, the chosen tweed has the page's two colors the other way round. */
@media (forced-colors: active) {
  .press, .press.long { background: CanvasText; }

  .tweed[aria-pressed="true"] {
    forced-color-adjust: none;
    border-color: CanvasText;
    outline-color: Highlight;
    background: CanvasText;
  }

  .tweed[aria-pressed="true"] :is(span, small) { color: Canvas; }
}
