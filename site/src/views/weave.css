svg { position: absolute; }
.warp, .weft { fill: none; stroke-width: 2; }
.warp { stroke: rgb(255 240 214 / 0.34); }
.weft { stroke: rgb(20 8 4 / 0.4); }
.fleck { stroke-width: 1.8; stroke-linecap: round; opacity: 0.6; }
.gorse { stroke: #f0c04a; }
.sky { stroke: #9cc7d6; }
