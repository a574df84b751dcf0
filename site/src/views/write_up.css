.part { --code-max-height: 32rem; --background: var(--sheet); margin: 0; padding: 0; }
