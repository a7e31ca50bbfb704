.tone-demand { --tone: color-mix(in oklab, var(--muted-foreground) 32%, var(--card)) }
.tone-used { --tone: color-mix(in oklab, var(--chart-1) 38%, var(--card)) }
.tone-short { --tone: var(--color-short) }
.tone-lost { --tone: var(--color-lost) }
.tone-stock { --tone: var(--foreground) }
.tone-first { --tone: var(--color-first) }
.tone-replay { --tone: var(--color-replay) }

.chart { display: grid; gap: 1rem; min-width: 0; margin-inline: 0; color: var(--muted-foreground); font-size: 0.8rem; container-type: inline-size }
.plot { position: relative; display: flex; height: var(--plot-height, 15rem); margin: 0.5rem 0 0.65rem 2.9rem }
.axis-title { margin-left: 2.9rem; text-align: center }

.tick, .limit { position: absolute; inset-inline: 0; pointer-events: none }
.tick { border-top: 1px solid var(--border) }
.tick span { position: absolute; right: calc(100% + 0.5rem); translate: 0 -50% }
.limit { border-top: 2px dotted var(--muted-foreground) }

.week { position: relative; display: flex; flex: 1; justify-content: center; min-width: 0 }
.week:hover:not(.unknown) { background: color-mix(in oklab, var(--foreground) 6%, transparent) }
.week-number { position: absolute; top: calc(100% + 0.45rem) }
.replayed { background: color-mix(in oklab, var(--color-replay) 9%, transparent) }
.rewind-point { box-shadow: inset 2px 0 var(--color-replay) }
.unknown { background: repeating-linear-gradient(135deg, var(--secondary) 0 2px, transparent 2px 8px) }

.pile { display: flex; flex-direction: column-reverse; width: 40%; max-width: 2.5rem }
.pile:only-of-type { width: 60%; max-width: 3rem }
.pile.flat { width: 0 }
.bar { flex: none; background: var(--tone); transition: height 0.3s }

svg { position: absolute; inset: 0; width: 100%; height: 100%; overflow: visible; pointer-events: none }
polyline { fill: none; stroke: var(--tone); stroke-width: 2.5; stroke-linejoin: round; vector-effect: non-scaling-stroke }
.dot { position: absolute; z-index: 1; width: 8px; height: 8px; border-radius: 50%; background: var(--tone); translate: 0 50% }

/* The first run is dashed and has rings, so it still shows where the replay lies on top of it. */
polyline.tone-first { stroke-dasharray: 6 5 }
.dot.tone-first { width: 13px; height: 13px; border: 2px solid var(--tone); background: var(--card) }

.legend { display: flex; flex-wrap: wrap; gap: 0.25rem 1rem; margin: 0; padding: 0; list-style: none }
.legend li { display: flex; align-items: center; gap: 0.4rem; margin: 0 }
.swatch { width: 0.8rem; height: 0.8rem; border-radius: 2px; background-color: var(--tone) }
.swatch.replayed { background: color-mix(in oklab, var(--color-replay) 18%, transparent) }
.swatch.stroke { width: 1.3rem; height: 0; border-top: 3px solid var(--tone); border-radius: 0; background: none }
.swatch.stroke.tone-first { border-top-style: dashed }
.swatch.stroke.of-limit { border-top: 2px dotted var(--muted-foreground) }

@container (max-width: 32rem) { .crowded .week:nth-of-type(even) .week-number { display: none } }

/* The bars are backgrounds, which a printer leaves out and forced colors replace unless they're told
   not to. A printer may have no colors, so a pale bar gets an edge, and stripes tell neighbors apart. */
@media print, (forced-colors: active) {
  .chart { print-color-adjust: exact; forced-color-adjust: none; break-inside: avoid }
  :is(.bar, .swatch):is(.tone-demand, .tone-used, .tone-lost) { box-shadow: inset 0 0 0 1px var(--foreground) }
  :is(.bar, .swatch):is(.tone-first, .tone-lost):not(.stroke) { background: repeating-linear-gradient(45deg, var(--tone) 0 4px, var(--card) 4px 6px) }
  .swatch.stroke.tone-first { height: 3px; border: 0; background: repeating-linear-gradient(90deg, var(--tone) 0 4px, transparent 4px 8px) }
  .swatch.replayed { box-shadow: inset 2px 0 var(--color-replay) }
}

/* A browser never splits an inline box, even to keep it with its heading on a short sheet. */
@media print { .chart { display: inline-grid; width: 100%; vertical-align: top } }

/* Only the series keep their own colors. The rest follows the person's theme. */
@media (forced-colors: active) {
  .chart {
    --card: Canvas;
    --foreground: CanvasText;
    --muted-foreground: CanvasText;
    --border: color-mix(in oklab, CanvasText 40%, Canvas);
    --secondary: color-mix(in oklab, CanvasText 20%, Canvas);
  }

  .tone-demand, .tone-used { --tone: color-mix(in srgb, CanvasText 30%, Canvas) }
}
