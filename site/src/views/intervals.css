svg { display: block; width: 100%; overflow: visible; }

.interval { height: 100%; min-height: 26px; contain: size; color: var(--accent-ink); }
.interval.faint { color: var(--faint); }
.grid { stroke: var(--rule); }
.grid.zero { stroke: var(--muted-foreground); stroke-width: 1.5; }
.range { stroke: currentColor; stroke-width: 3.5; stroke-linecap: round; }
circle { fill: var(--sheet); stroke: currentColor; stroke-width: 2.5; }
circle.clear { fill: currentColor; }

.ticks { height: 17px; }
text { fill: var(--muted-foreground); font-size: 11px; text-anchor: middle; }
