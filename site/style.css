@import "stet/look";

@palette { color: #3d4db7; buttons: ink }

:root {
  --font-heading: "Iowan Old Style", Charter, Georgia, "Liberation Serif", serif;
  --radius: 8px;

  /* Microscopists use green and magenta, since color-blind readers can tell them apart. */
  --control: light-dark(#1b7f3b, #6fe392);
  --treated: light-dark(#ad24c4, #f28bff);
  --bystander: light-dark(#2f6fa8, #7db4e6);
  --faint: light-dark(#66708a, #8e99b5);
  --accent-ink: light-dark(#3343b8, #9fb0ff);
  --caution: light-dark(#8a4b00, #ffc46b);
  --caution-wash: light-dark(#fff4df, #2e2414);
  --paper: light-dark(#f5f3ee, #0b0d14);
  --sheet: light-dark(#ffffff, #161a26);
  --rule: light-dark(#e4e2dc, #2a3042);
}

body { background: var(--paper); }

.control { --tint: var(--control); }
.treated { --tint: var(--treated); }
.bystander { --tint: var(--bystander); }

.panel {
  display: grid;
  grid-template-columns: minmax(0, 1fr);
  align-content: start;
  gap: 0.75rem;
  padding: 1rem 1.15rem;
  border: 1px solid var(--rule);
  border-radius: 14px;
  background: var(--sheet);
}

h2 { margin: 0; font: 700 1.35rem/1.2 var(--font-heading); }
.panel p { margin: 0; }

.panel > header {
  display: flex;
  flex-wrap: wrap;
  align-items: center;
  justify-content: space-between;
  gap: 0.35rem 1rem;
}

.note { color: var(--muted-foreground); font-size: 0.82rem; line-height: 1.4; }
