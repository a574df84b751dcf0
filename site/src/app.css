main {
  /* The pinned panel's size, and the gap above and below it. The notices that are beside it and over it go by these too. */
  --conclusion-width: 25.5rem;
  --conclusion-gap: 0.75rem;
  --conclusion-height: calc(100dvh - 2 * var(--conclusion-gap));

  max-width: 1440px;
  margin: 0 auto;
  padding: 0.75rem 1.25rem 3rem;
}

.masthead { display: flex; flex-wrap: wrap; align-items: center; gap: 0.4rem 1.5rem; }
h1 { margin: 0 auto 0 0; font-size: 1.8rem; }
h1 em { color: var(--muted-foreground); font-weight: 400; }
.studies { max-width: 100%; margin: 0; }

.dashboard {
  display: grid;
  grid-template: "bench conclusion" auto "details conclusion" 1fr / minmax(0, 1fr) var(--conclusion-width);
  align-items: start;
  gap: 1rem;
  margin: 0.85rem 0 0;
  padding: 0;
}

.bench, .conclusion, .details { display: grid; grid-template-columns: minmax(0, 1fr); gap: 0.6rem; }
.bench { grid-area: bench; }
.details { grid-area: details; gap: 1rem; }

/* The conclusion stays in sight, wherever an exclusion is being made. */
.conclusion {
  grid-area: conclusion;
  position: sticky;
  top: var(--conclusion-gap);
  max-height: var(--conclusion-height);
  overflow-y: auto;
  scrollbar-width: thin;
}

.story { margin: 0; font-size: 0.9rem; line-height: 1.45; overflow-wrap: anywhere; }
.toasts { margin-bottom: var(--unsaved-room, 0rem); }

@media (max-width: 1060px) {
  .dashboard { grid-template: "bench" "conclusion" "details" / minmax(0, 1fr); }
  .conclusion { position: static; max-height: none; }
  .studies { order: 1; width: 100%; }
}

@media (max-width: 620px) {
  main { padding-inline: 0.6rem; }
  .masthead { column-gap: 0.5rem; }
  h1 { font-size: 1.4rem; }
}
