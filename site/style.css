@import "stet/look";

@palette { color: #3d4db7; buttons: ink }

:root {
  --font-heading: "Iowan Old Style", Charter, Georgia, "Liberation Serif", serif;
  --radius: 8px;

  /* Microscopists use green and magenta, since color-blind readers can tell them apart. */
  --control: light-dark(#1b7f3b, #6fe392);
  --treated: light-dark(#ad24c4, #f28bff);
  --faint: light-dark(#66708a, #8e99b5);
  --accent-ink: light-dark(#3343b8, #9fb0ff);
  --caution: light-dark(#8a4b00, #ffc46b);
  --caution-wash: light-dark(#fff4df, #2e2414);
  --paper: light-dark(#f5f3ee, #0b0d14);
  --sheet: light-dark(#ffffff, #161a26);
  --rule: light-dark(#e4e2dc, #2a3042);
}

/* What else keeps to the foot of the window stays above the notice of unsaved work. */
:root:has(.unsaved) { --unsaved-room: 3.75rem; scroll-padding-bottom: var(--unsaved-room); }

@media (max-width: 620px) {
  :root:has(.unsaved) { --unsaved-room: 5.75rem; }
}

body { background: var(--paper); }

.control { --tint: var(--control); }
.treated { --tint: var(--treated); }
.tint-blue { --tint: light-dark(#2f6fa8, #5ea9f5); }
.tint-orange { --tint: light-dark(#b85000, #ff9838); }
.tint-cyan { --tint: light-dark(#00797f, #4fe6ef); }
.tint-yellow { --tint: light-dark(#776c00, #f5e94f); }
.tint-red { --tint: light-dark(#c62828, #ff5c5c); }
.tint-violet { --tint: light-dark(#5b45d6, #9a86ff); }
.tint-silver { --tint: light-dark(#4a5060, #bcc5da); }
.tint-tan { --tint: light-dark(#7a5230, #b89a6e); }
.tint-pink { --tint: light-dark(#b03a5b, #ffbfc4); }

.panel {
  display: grid;
  grid-template-columns: minmax(0, 1fr);
  align-content: start;
  gap: 0.75rem;
  padding: 1rem 1.15rem;
  border: 1px solid var(--rule);
  border-radius: 14px;
  background: var(--sheet);
}

/* The dishes are dark in either theme, like the field of a fluorescence microscope. So is the overview, so that a treatment has the very same color in both. */
.panel.dark { --sheet: #10142a; --rule: #262c4a; --row-rule: #39416a; --pointed-wash: #ffffff0a; }

h2 { margin: 0; font: 700 1.35rem/1.2 var(--font-heading); }
.panel p { margin: 0; }

.panel > header {
  display: flex;
  flex-wrap: wrap;
  align-items: center;
  justify-content: space-between;
  gap: 0.35rem 1rem;
}

.note { color: var(--muted-foreground); font-size: 0.82rem; line-height: 1.4; }
