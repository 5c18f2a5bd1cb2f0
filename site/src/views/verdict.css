.stars { color: var(--gorse); font-size: 1.75rem; letter-spacing: 0.1em; }
.stars span { color: var(--faded); }
h2 { outline: none; }
strong { color: var(--gorse); }
dl { display: grid; grid-template-columns: auto 1fr; gap: 0; margin: 0; }
dt, dd { margin: 0; padding-block: 0.3rem; border-bottom: 1px solid var(--line); font-size: inherit; }
dt { color: var(--faded); font-weight: 400; }
dd { text-align: end; }
