section, .more {
  --gap-between: 0.4rem;
  --more-height: 1.6rem;

  /* What's kept clear under a warning, so that "Show more" doesn't cover it. */
  --more-room: calc(var(--more-height) + var(--gap-between));
}

section { display: grid; gap: var(--gap-between); }

.caution, .calm {
  display: grid;
  grid-template-columns: auto minmax(0, 1fr);
  gap: 0.55rem;
  padding: 0.5rem 0.8rem;
  border: 1px solid var(--rule);
  border-radius: 10px;
  font-size: 0.8rem;
  line-height: 1.35;
}

.caution {
  position: relative;
  border-color: color-mix(in srgb, var(--caution) 30%, transparent);
  background: var(--caution-wash);
  color: var(--caution);
}

/* "Show more" goes on only once this is all in sight, so it has to fit in the pinned panel above both notices. */
.start {
  --to-spare: 0.5rem;

  position: absolute;
  inset: -1px;
  max-height: calc(var(--conclusion-height) - var(--more-room) - var(--unsaved-room, 0rem) - var(--to-spare));
  pointer-events: none;
}

.calm { color: var(--muted-foreground); }
div :global(svg) { margin-top: 0.1rem; }
p { margin: 0; overflow-wrap: anywhere; }
span { display: block; color: var(--foreground); }

.more { display: none; }

/* The pinned panel can run past the window's edge, so its notice is fixed to the window. */
@media screen and (width > 1060px) {
  section { padding-bottom: var(--more-room); }
  .start { scroll-margin-bottom: var(--more-room); }

  .more {
    position: fixed;
    bottom: 0;
    display: flex;
    align-items: center;
    justify-content: center;
    gap: 0.35rem;
    width: var(--conclusion-width);
    height: var(--more-height);
    border-radius: 10px 10px 0 0;
    background: var(--caution);
    color: var(--sheet);
    font-size: 0.8rem;
    font-weight: 600;
  }
}
