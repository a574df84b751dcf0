.nest {
  --excluded: #5d6584;
  --dish: 52px;
  --day-width: 4.6rem;
  --name-width: 3.7rem;
  --dishes-width: calc(3 * var(--dish) + 24px);
  gap: 0.25rem;
  padding: 0.6rem 1rem 0.75rem;
}

/* The hint's size doesn't follow its words, so the lanes stay still under the brush. */
.hint { flex: 1 1 27rem; color: var(--foreground); }
.hint.brushing { color: var(--caution); }

.tools { display: flex; flex-wrap: wrap; align-items: center; gap: 0.2rem; }

.histograms, .headings, .legend {
  display: grid;
  grid-template-columns: calc(var(--day-width) + var(--name-width) + var(--dishes-width)) minmax(0, 1fr);
}

.headings { padding-bottom: 2px; }

.headings p {
  display: grid;
  grid-template-columns: var(--day-width) 1fr;
  gap: var(--name-width);
  color: var(--muted-foreground);
  font: italic 0.9rem/1.1 var(--font-heading);
  text-align: center;
}

.legend { align-items: center; border-top: 1px solid var(--row-rule); text-align: center; }
.legend span { display: inline-flex; align-items: center; gap: 0.35rem; margin-inline: 0.5rem; vertical-align: middle; }
.legend span::before { content: ""; background: white; }
.dot::before { width: 7px; height: 7px; border-radius: 50%; }
.line::before { width: 2px; height: 14px; }

.day { display: grid; grid-template-columns: var(--day-width) minmax(0, 1fr); border-top: 1px solid var(--row-rule); }
.day.pointed { background: var(--pointed-wash); }

.day-label {
  display: grid;
  align-content: center;
  justify-content: stretch;
  gap: 0;
  margin: 6px 0;
  padding: 0.2rem;
  border: 1px solid var(--rule);
  border-radius: 9px;
  background: #ffffff08;
  text-align: center;
  overflow-wrap: anywhere;
}

.day-label:hover { border-color: white; }
.day-label strong { font: 700 1.1rem/1.15 var(--font-heading); }
.day-label small { color: var(--muted-foreground); font-size: 0.78rem; }
.day-label[aria-pressed="true"] { border: 1px dashed var(--caution); color: var(--caution); }
.day-label[aria-pressed="true"] strong { text-decoration: line-through; }

.arm { display: grid; grid-template-columns: var(--name-width) var(--dishes-width) minmax(0, 1fr); }

.treatment {
  align-self: center;
  padding: 0 0.45rem 0 0.2rem;
  color: var(--tint);
  font-size: 0.75rem;
  line-height: 1.15;
  text-align: right;
  overflow-wrap: anywhere;
}

.dishes { display: flex; flex-wrap: wrap; align-content: center; gap: 5px; padding: 4px 0; }

@media (min-width: 621px) {
  .long-names { --day-width: 6.4rem; --name-width: 6rem; }
  .long-names .day-label strong { font-size: 0.9rem; }
}

@media (max-width: 620px) {
  .nest { --dish: 36px; --day-width: 0rem; --name-width: 1rem; --dishes-width: 122px; padding-inline: 0.5rem; }
  .hint { min-height: 2lh; }
  .headings span:first-child { visibility: hidden; }
  .day { grid-template-columns: minmax(0, 1fr); }
  .day-label { display: flex; align-items: baseline; gap: 0.6rem; margin-bottom: 2px; padding: 0.3rem 0.6rem; }
  .treatment { max-height: 3.6rem; padding: 0; overflow: hidden; white-space: nowrap; text-overflow: ellipsis; writing-mode: vertical-rl; rotate: 180deg; }
}
