circle { fill: none; stroke: #fff6e0; stroke-width: 4; }
.weight { stroke: var(--gorse); stroke-width: 16; }
rect { fill: var(--wool); }
text { fill: var(--peat); font: 24px var(--font-heading); text-anchor: middle; }
