.halves { display: grid; grid-template-columns: repeat(auto-fit, minmax(min(19rem, 100%), 1fr)); gap: 1.25rem; }
figure { display: grid; grid-template-rows: auto 1fr; gap: 0.9rem; margin: 0; overflow: clip; overflow-clip-margin: 1rem; }

#slopes { width: 100%; height: 180px; margin-bottom: 24px; overflow: visible; }
text { fill: var(--muted-foreground); font-size: 12px; dominant-baseline: central; }
.tick { font-size: 11px; text-anchor: end; }
.heading { fill: var(--tint); font-weight: 700; text-anchor: middle; }
.grid { stroke: var(--rule); }

.carrying { --faint: var(--caution); color: var(--caution); font-weight: 700; }

.slope line { stroke: var(--faint); stroke-width: 2; }
.slope circle { fill: var(--tint); stroke: var(--sheet); stroke-width: 1.5; }
.slope text { fill: currentColor; }
.slope.pointed line { stroke-width: 5; }

.omissions { display: flex; flex-direction: column; }

.omission {
  flex: 1;
  display: grid;
  grid-template-columns: var(--label-width, 6.2rem) minmax(0, 1fr);
  align-items: center;
  gap: 0.5rem;
  padding-inline: 0.3rem;
  border-radius: 6px;
  font-size: 0.78rem;
  overflow-wrap: anywhere;
}

.long-names { --label-width: 8.5rem; }
.omission.axis { flex: none; }
.omission.pointed { background: var(--paper); }
