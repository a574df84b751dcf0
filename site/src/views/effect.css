.contrast { display: flex; align-items: center; gap: 0.4rem; }
select { width: auto; max-width: 8rem; min-height: 1.9rem; padding-block: 0.15rem; color: var(--tint); font-size: 0.82rem; font-weight: 600; }

.sides { display: grid; grid-template-columns: repeat(2, minmax(0, 1fr)); gap: 0.5rem; }
.side { padding: 0.6rem 0.7rem; border-radius: 10px; background: var(--paper); overflow-wrap: anywhere; }
#filtered { background: color-mix(in srgb, var(--accent-ink) 10%, var(--sheet)); }
#filtered :is(h3, .difference, .verdict) { color: var(--accent-ink); }

h3 { margin: 0; color: var(--muted-foreground); font: 600 0.78rem var(--font-sans); }
.difference { font: 700 2rem/1.2 var(--font-heading); font-variant-numeric: lining-nums tabular-nums; }
.difference small { color: inherit; font-size: 0.95rem; font-weight: 400; }
.verdict { font-size: 0.88rem; font-weight: 700; }

ul { margin: 0.25rem 0 0; padding: 0; list-style: none; font-size: 0.78rem; line-height: 1.5; }
li { margin: 0; }
:is(.reason, .adjusted)::first-letter { text-transform: uppercase; }

.forest {
  display: grid;
  grid-template-columns: auto minmax(0, 1fr);
  align-items: center;
  column-gap: 0.9rem;
  font-size: 0.78rem;
}

.forest span { color: var(--muted-foreground); }
.forest strong { color: var(--accent-ink); }
