text { text-anchor: middle; }
.mark { stroke: var(--sea); stroke-width: 16; }
.mark.slack { stroke: var(--gorse); }
.average { stroke: var(--wool); stroke-width: 2; stroke-linecap: round; }
.cursor { fill: rgb(242 230 207 / 0.14); stroke: var(--wool); stroke-width: 1.5; }
.legend { fill: var(--sea); font: italic 24px var(--font-heading); }
.legend.slack { fill: var(--gorse); }
.label { fill: var(--faded); font-size: 16px; }
.label.in-hand { fill: var(--wool); font-weight: 700; }

@media (forced-colors: active) {
  .label { fill: var(--wool); }
}
