section { display: grid; gap: 0.4rem; }

.caution, .calm {
  display: grid;
  grid-template-columns: auto minmax(0, 1fr);
  gap: 0.55rem;
  padding: 0.5rem 0.8rem;
  border: 1px solid var(--rule);
  border-radius: 10px;
  font-size: 0.8rem;
  line-height: 1.35;
}

.caution {
  border-color: color-mix(in srgb, var(--caution) 30%, transparent);
  background: var(--caution-wash);
  color: var(--caution);
}

.calm { color: var(--muted-foreground); }
div :global(svg) { margin-top: 0.1rem; }
p { margin: 0; overflow-wrap: anywhere; }
span { display: block; color: var(--foreground); }
