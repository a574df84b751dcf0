.part { --code-max-height: 32rem; margin: 0; padding: 0; }
