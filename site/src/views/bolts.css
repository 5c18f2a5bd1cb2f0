text { fill: var(--wool); text-anchor: middle; }
.title { font: italic 34px var(--font-heading); }
.caption { fill: var(--faded); font-size: 22px; }
.number, .length, .mistakes text, .key { font-size: 28px; }
.key { text-anchor: start; }
.number { fill: var(--peat); font-weight: 700; }
.piece circle { fill: var(--wool); }
.piece rect { fill: rgb(23 17 13 / 0.75); }
.struck rect { fill: var(--gorse); }
.struck .length, .meter { fill: var(--peat); }
.piece .mistakes rect { fill: var(--peat); stroke: var(--gorse); stroke-width: 2; }
.tape { fill: #e3d2ab; }
.tick { stroke: var(--peat); stroke-width: 1.5; }
.meter { font-size: 18px; }
.wanted { stroke: var(--gorse); stroke-width: 3; stroke-dasharray: 8 6; }

/* A contrast theme changes the page behind these, but no color of a drawing. */
@media (forced-colors: active) {
  .title, .caption, .key { fill: CanvasText; }
  .wanted { stroke: CanvasText; }
}

@media (prefers-reduced-motion: no-preference) {
  .waulked .piece { animation: unroll 90ms linear backwards; }
}

@keyframes unroll {
  from { clip-path: inset(0 0 100%); }
  to { clip-path: inset(0); }
}
