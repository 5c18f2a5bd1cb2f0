.skin { fill: #e6b896; }
.skin, .hair, .shoulders { stroke: rgb(20 10 4 / 0.45); stroke-width: 2; }
.strands { fill: none; stroke: rgb(20 10 4 / 0.3); stroke-width: 1.5; stroke-linecap: round; }
.sleeve, .sleeve-edge { fill: none; stroke-width: 24; stroke-linecap: round; }
.sleeve-edge { stroke: rgb(20 10 4 / 0.5); stroke-width: 28; }
.splash { fill: none; stroke: #d6ecf2; stroke-dasharray: 0.01 0.99; stroke-linecap: round; }
text { fill: var(--faded); font: italic 24px var(--font-heading); text-anchor: middle; }

@media (prefers-reduced-motion: reduce) {
  .splash { display: none; }
}

/* A contrast theme changes the page behind the names, but no color of a drawing. */
@media (forced-colors: active) {
  text { fill: CanvasText; }
}
