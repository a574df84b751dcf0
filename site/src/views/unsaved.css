/* It's last on the page, so it never moves the dishes, and at the foot it covers nothing. */
.unsaved {
  position: sticky;
  z-index: 3;
  bottom: 0.5rem;
  display: flex;
  align-items: center;
  gap: 0.6rem;
  margin-top: 1rem;
  padding: 0.45rem 0.7rem;
  border: 2px solid var(--destructive);
  background: color-mix(in srgb, var(--destructive) 10%, var(--sheet));
  box-shadow: 0 2px 12px #0004;
  font-size: 0.82rem;
  line-height: 1.3;
}

p { flex: 1; margin: 0; }
button { flex: none; }

/* The pinned panel and its own notice stay clear. */
@media (width > 1060px) {
  .unsaved { margin-inline-end: calc(var(--conclusion-width) + 1rem); }
}
