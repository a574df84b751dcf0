.glance {
  position: sticky;
  z-index: 2;
  bottom: calc(0.5rem + var(--unsaved-room, 0rem));
  display: none;
  justify-content: center;
  justify-items: center;
  gap: 0.1rem;
  padding: 0.5rem 0.75rem;
  border: 1px solid var(--rule);
  border-radius: 12px;
  background: var(--sheet);
  box-shadow: 0 2px 12px #0004;
  font-size: 0.88rem;
}

strong { color: var(--accent-ink); }
.alarm { display: flex; align-items: center; gap: 0.35rem; color: var(--caution); font-size: 0.8rem; font-weight: 600; }

@media (max-width: 1060px) {
  .glance { display: grid; }
}
