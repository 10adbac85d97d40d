.canopy { margin: 0; padding: 0; }
svg { display: block; overflow: visible; }
text { text-anchor: middle; dominant-baseline: central; }
.short { display: none; }

.branch, .stalk {
  fill: none;
  stroke: var(--bark);
  stroke-linecap: round;
  vector-effect: non-scaling-stroke;
}
.stalk { stroke-width: 1.5; }

.fork {
  font: italic 16px var(--font-heading);
  fill: var(--ink);
  stroke: var(--paper);
  stroke-width: 6;
  stroke-linejoin: round;
  paint-order: stroke;
}

.pill { fill: color-mix(in srgb, var(--job) 10%, var(--paper)); stroke: var(--job); }
.leaf { fill: var(--job); stroke: #24511a; stroke-linecap: round; }
.bud text { font: 600 12px var(--font-sans); fill: var(--job); }
.job-adjective text { fill: white; }

.stump .fork { fill: var(--faded-ink); }
.stump .bud { opacity: 0.55; }
.query circle { fill: var(--paper); stroke: var(--red); stroke-width: 1.5; stroke-dasharray: 4 3; }
.query text { font: 700 16px var(--font-sans); fill: var(--red); }

@container row (width < 47rem) {
  .long { display: none; }
  .short { display: inline; }
  .bud g { scale: 0.46 0.9; }
  .bud text { font-size: 11px; }
  .fork { font-size: 14px; }
}
