.map, .map :global(.zoomable-frame) { border: none; background: none }
.sketch { display: block; width: 100%; height: auto }
polyline { fill: none; stroke-linecap: round; stroke-linejoin: round }

text {
  fill: var(--forest-text);
  stroke: var(--forest);
  stroke-width: 3px;
  stroke-opacity: 0.6;
  paint-order: stroke;
  font-size: 14px;
  text-anchor: middle;
}

.reach:not(.used) polyline { opacity: 0.45 }
.reach text { fill: var(--forest-muted); font-size: 12px }
.bank { stroke: #5f9b6d; stroke-opacity: 0.25; stroke-width: 20 }
.water { stroke: #cfa86c; stroke-width: 9 }
.searching .used .water { stroke: #ff8a5c }

/* The ripples drift the way that the river flows. */
.current { stroke: #fff3d6; stroke-dasharray: 6 22; stroke-width: 1.5; animation: drift 2.5s linear infinite }
[data-heading="downstream"] .current { animation-direction: reverse }
@keyframes drift { to { stroke-dashoffset: 28 } }

.camp { fill: #f6f1e0; stroke: #0f3a2d; stroke-width: 2.5 }
.glyph { color: #0f3a2d; font-size: 16px }
.name { font-weight: 600 }
.nights { fill: var(--forest-muted); font-size: 12px }
.halo { fill: #ff8a5c; fill-opacity: 0.3; stroke: #ff8a5c; stroke-width: 2 }
.start .nights { fill: #ffb496; font-weight: 700 }

.fuel circle { fill: #3d3413; stroke: #f0bd5c; stroke-dasharray: 4 3; stroke-width: 1.5 }
.fuel .glyph { color: #f0bd5c }
.fuel.confirmed circle { fill: #7fdcb4; stroke: none }
.fuel.confirmed .glyph { color: #0f3a2d }

.flag { fill: #d8401f }
.flag line { stroke: #ff8a5c; stroke-width: 2 }
.flag.mark { fill: #1d6a8c }
.flag.mark line { stroke: #79c0e0 }
.flag circle { stroke: white; stroke-width: 2 }
.flag text { fill: white; stroke: none; font-size: 13px; font-weight: 600 }

@media (prefers-reduced-motion: reduce) { .current { animation: none } }

@media print {
  .map :global(button) { display: none }
  .start .nights { fill: black }
  .sketch { max-height: 22cm }
}

.map :global(button) { border: none; background: #ffffff22; color: var(--forest-text) }

/* The buttons get a strip of their own. */
@media screen { .map { padding-bottom: 3rem } }
