.lede { font: 1.1rem/1.45 var(--font-heading); }
dl { display: grid; grid-template-columns: auto 1fr; gap: 0.5rem 0.75rem; margin: 0; }
dt { display: flex; justify-content: end; align-items: baseline; gap: 0.5rem; color: var(--wool); font-size: inherit; font-weight: 700; }
dd { margin: 0; color: var(--faded); }
.press { width: 0.65rem; height: 0.65rem; border-radius: 1rem; background: var(--wool); }
.press.long { width: 1.8rem; background: var(--gorse); }
