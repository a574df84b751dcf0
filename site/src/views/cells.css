.strip { position: relative; flex: 1; min-height: 15px; border-radius: 4px; }
.strip.pointed { background: #ffffff1c; }
.strip > svg { position: absolute; inset: 0; width: 100%; height: 100%; }
.strip path { fill: none; stroke-width: 2.6; stroke-linecap: round; vector-effect: non-scaling-stroke; }
.strip.sparse path { stroke-width: 5; }
.strip .kept { stroke: var(--tint); opacity: 0.85; }
.strip .excluded { stroke: var(--excluded); }
.strip circle { fill: white; stroke: var(--sheet); stroke-width: 2; }
.strip text { fill: var(--muted-foreground); font-size: 10px; text-anchor: end; dominant-baseline: central; }

.day-mean {
  position: absolute;
  z-index: 1;
  inset-block: 2px;
  width: 2px;
  margin-left: -1px;
  background: white;
  pointer-events: none;
}

.captions { display: grid; align-items: center; padding-right: 0.9rem; font-size: 0.8rem; line-height: 1.2; text-align: right; }
.captions strong { color: var(--tint); }
.captions span { color: var(--muted-foreground); font-variant-numeric: tabular-nums; white-space: nowrap; }

.histogram { width: 100%; height: 36px; }
.histogram.treated { margin-top: 1px; scale: 1 -1; }
.histogram .all { fill: var(--excluded); }
.histogram .kept { fill: var(--tint); }
