.shadow, .trough, .ridge, .seam { fill: none; }
.shadow { stroke: rgb(12 6 2 / 0.35); stroke-width: 12; }
.trough { stroke: rgb(16 6 4 / 0.2); stroke-width: 6; }
.ridge { stroke: rgb(255 240 214 / 0.09); stroke-width: 9; }
.seam { stroke: var(--wool); stroke-width: 2; stroke-linecap: round; }
circle { fill: var(--wool); stroke: rgb(0 0 0 / 0.3); stroke-width: 2; }
text { fill: #33241a; font: 700 16px var(--font-sans); text-anchor: middle; }
