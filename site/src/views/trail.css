ol { margin: 0; padding: 0; list-style: none; }

.step {
  display: grid;
  grid-template-columns: minmax(19rem, 5fr) minmax(0, 4fr) 7.8rem;
  align-items: center;
  column-gap: 1rem;
  margin: 0;
  border-top: 1px solid var(--rule);
}

.what {
  display: grid;
  grid-template-columns: auto minmax(0, 1fr);
  align-items: center;
  gap: 0.3rem 0.55rem;
  padding: 0.6rem 0;
  font-size: 0.88rem;
  overflow-wrap: anywhere;
}

.what .note { margin-inline: 0.2rem; display: inline-block; }
.axis .what { padding: 0; }

.order {
  width: 1.35rem;
  height: 1.35rem;
  border-radius: 50%;
  background: var(--accent-ink);
  color: var(--sheet);
  font: 700 0.75rem/1.35rem var(--font-sans);
  text-align: center;
}

.order:empty { scale: 0.45; background: var(--faint); }
.controls { grid-column: 2; display: flex; align-items: center; gap: 0.3rem; }
input { flex: 1; min-width: 0; min-height: 1.9rem; padding-block: 0.2rem; font-size: 0.82rem; }
.outcome { color: var(--muted-foreground); font-size: 0.8rem; line-height: 1.3; }
.outcome strong { display: block; color: var(--foreground); }

@media (max-width: 620px) {
  .step { grid-template-columns: minmax(0, 1fr) 7.8rem; padding-bottom: 0.3rem; }
  .what { grid-column: 1 / -1; }
}
