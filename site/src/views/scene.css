.table-shadow { fill: rgb(0 0 0 / 0.35); }
.table { stroke: #6b5036; stroke-width: 5; }
.joint { stroke: rgb(16 8 2 / 0.3); stroke-width: 2.5; }
.grain { fill: none; stroke: rgb(16 8 2 / 0.1); stroke-width: 1.5; }
.lamp { fill: #1d1814; stroke: #55483b; stroke-width: 4; stroke-linejoin: round; }
.oil { fill: #6d4a17; }
.flame { fill: #fff3c4; stroke: var(--gorse); stroke-width: 4; }
.hint { fill: var(--wool); font: italic 24px var(--font-heading); text-anchor: middle; }
