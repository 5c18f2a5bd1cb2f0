circle { fill: none; stroke: #fff6e0; stroke-width: 4; }
.weight { stroke: var(--gorse); stroke-width: 16; }
rect { fill: var(--wool); }
text { fill: var(--peat); font: 24px var(--font-heading); text-anchor: middle; }
.remark text { font-size: 32px; }
.wrong rect { fill: var(--peat); stroke: var(--wool); stroke-width: 3; }
.wrong text { fill: var(--wool); }
