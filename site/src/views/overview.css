#overview { --popover-width: 24rem; gap: 0.4rem; padding: 0.7rem 0.6rem 0.4rem; container-type: inline-size; }
#overview > header { gap: 0.15rem 1rem; padding-inline: 0.4rem; }
h2 { font-size: 1.15rem; overflow-wrap: anywhere; }
h2 span { color: var(--tint); }

/* No line's height follows its figures, so the dishes stay still under the brush. */
.plot {
  display: grid;
  grid-template-columns: auto minmax(5rem, 1fr) minmax(9rem, auto) auto auto auto minmax(7.2rem, auto);
  column-gap: 0.7rem;
  font-size: 0.76rem;
}

ul, li, .figures, .axis { display: grid; grid-column: 1 / -1; grid-template-columns: subgrid; margin: 0; }
ul { padding: 0; list-style: none; }
li { --accent-ink: var(--tint); position: relative; padding: 0.15rem 0.4rem 0.25rem; border-top: 1px solid var(--row-rule); }
li:hover { background: var(--pointed-wash); }
li.treated { background: #ffffff12; box-shadow: inset 3px 0 var(--tint); }

.title { grid-column: 1 / -1; display: grid; grid-template-columns: fit-content(50%) minmax(0, 1fr); column-gap: 0.7rem; contain: inline-size; }
.pick { min-height: 1.5rem; padding: 0; color: var(--tint); font-size: 0.88rem; font-weight: 700; overflow-wrap: anywhere; }

/* The name's button covers its whole row. */
.pick::after { content: ""; position: absolute; inset: 0; }

.flag {
  position: relative;
  display: flex;
  align-items: center;
  justify-self: end;
  gap: 0.3rem;
  width: auto;
  max-width: 100%;
  height: 1.5rem;
  min-height: 0;
  padding: 0 0.5rem;
  border-radius: 0.75rem;
  background: var(--caution-wash);
  color: var(--caution);
  font-size: inherit;
}

.flag span { overflow: hidden; text-overflow: ellipsis; white-space: nowrap; }
.flag:hover span { text-decoration: underline; }

.readout { display: grid; gap: 0.5rem; font-size: 0.8rem; line-height: 1.35; overflow-wrap: anywhere; }
.readout h3 { margin: 0; font-size: 0.9rem; }
.readout strong { display: block; color: var(--caution); }

.figures, .axis { align-items: center; grid-auto-rows: 1.15rem; font-variant-numeric: tabular-nums; white-space: nowrap; }
.before, .stage { color: var(--muted-foreground); }
.bar { grid-column: 2; height: 100%; }
.bar :global(.interval) { min-height: 0; }
.axis { padding-inline: 0.4rem; }
.axis .note { font-size: inherit; }
.judgment { font-weight: 400; }
.is-clear { font-weight: 700; }

/* With less room, the figures go under their bar, and on a phone they take two lines. */
@container (width < 47rem) {
  .plot { grid-template-columns: auto minmax(0, 1fr) auto auto auto minmax(7.2rem, auto); }
  .bar { grid-column: 2 / -1; margin-right: 0.5rem; }
  .amount { grid-column: 1 / 3; }
  .axis .amount { grid-column: 2 / -1; text-align: center; }
}

@container (width < 37rem) {
  .plot { grid-template-columns: auto 2rem minmax(0, 1fr) auto; column-gap: 0.5rem; }
  .stage { grid-column: 1 / 3; }
  .bar, .axis .amount { grid-column: 3 / -1; }
  .amount { grid-column: 1 / 4; }
  .holm { grid-column: 2 / 4; }
  .count, .judgment { text-align: right; }
  .before { margin-bottom: 0.3rem; }
}
